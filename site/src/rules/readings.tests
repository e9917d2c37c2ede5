test "a gap stands for exactly one character" {
  expect fits("?ill Lane", "Mill Lane") and fits("?ill Lane", "Hill Lane")
  expect not fits("?ill Lane", "Mill Road")
  expect fits("?4", "14") and not fits("?4", "4") and not fits("?4", "144")
}

test "a missing field fits anything, and a legible one fits only itself" {
  expect fits("", "Mill Lane")
  expect fits("MILL lane", "Mill Lane") and not fits("Mill", "Mill Lane")
}

test "a street resembles its misspellings, and its name with another ending" {
  for reading in ["Chruch Street", "Churh Stret", "church st", "Church Lane", "Ch?ch Street"] {
    expect resembles(reading, "Church Street")
  }

  for reading in ["Chapel Street", "Chrh Stret", "Churchill Road"] {
    expect not resembles(reading, "Church Street")
  }
}

test "a smudged first word may be any word of its length" {
  for reading in ["?????? Lane", "Ch?rch St", "Church?St", "??????"] {
    expect resembles(reading, "Church Street")
  }

  for reading in ["????? Lane", "??????? Lane", "Church?", "Cha??? Lane"] {
    expect not resembles(reading, "Church Street")
  }
}

type Symbol = a | b | blot

fn spelled(symbols: [Symbol]) -> Text {
  symbols[..min(symbols.size, 5)].map(it => if it == :blot { "?" } else { it.name }).join("")
}

fn count_typos_slowly(seen: [u8], meant: [u8]) -> Int {
  if seen.is_empty() or meant.is_empty() { return seen.size + meant.size }
  change = if seen[0] == '?' or seen[0] == meant[0] { 0 } else { 1 }
  skip = min(count_typos_slowly(seen[1..], meant), count_typos_slowly(seen, meant[1..])) + 1
  min(skip, count_typos_slowly(seen[1..], meant[1..]) + change)
}

test "typos are counted as the textbook counts them" (seen: List<Symbol>, meant: List<Symbol>) {
  expect count_typos(spelled(seen), spelled(meant))
    == count_typos_slowly(spelled(seen), spelled(meant))
}
