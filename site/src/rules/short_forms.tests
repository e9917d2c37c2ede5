import ./candidates { Search, possible_for }
import ./helpers { Mistake, blotted, miswritten, scan, shortened }
import ../town/town

test "a number may have No. in front and one letter behind" {
  for reading in ["No. 7", "No 7", "NO. 7", "no 7", "7a", "7Z", "No. 7a,", "7.", "7a."] {
    expect plain_number(reading) == "7"
  }

  expect plain_number("No. ?7b") == "?7" and plain_number("?a") == "?"
}

test "nothing else is dropped from a number, and nothing that's smudged" {
  for reading in [
    "7?", "N?. 7", "No? 7", "??? 7", "7ab", "7 a", "a", "No", "No.7", "Nr 7", "7é", "é",
  ] {
    expect plain_number(reading) == reading
  }
}

test "only a street's last word is spelled out" {
  expect ["Mill Rd", "Mill LN.", "Mill st.,", "?ill Rd", "Pear Row,"].map(it => plain_street(it))
    == ["Mill Road", "Mill Lane", "Mill Street", "?ill Road", "Pear Row"]
  for reading in [
    "St", "St Mill", "Mill St Lane", "MillRd", "Mill R?", "Mill Road?", "Rue É", "éé",
  ] {
    expect plain_street(reading) == reading
  }
}

test "a name loses its last full stop, unless that's all there is" {
  expect plain_name("Mrs. I. Pell.") == "Mrs. I. Pell" and plain_name("Ida Pell ,") == "Ida Pell"
  expect plain_name(".") == "."
}

type Style { prefix: u8, letter: u8?, has_stop: Bool, has_commas: Bool, is_in_capitals: Bool }

// This writes an address short, with none of the code that reads it.
fn written_short(number: Str, street: Str, style: Style) -> (Text, Text) {
  comma = if style.has_commas { "," } else { "" }
  letter = if style.letter is some(n) { "{Char(u8(97 + n % 26))}" } else { "" }
  short_street = shortened(street, has_stop: style.has_stop) + comma
  short_number = "{["", "No ", "No. "][style.prefix % 3]}{number}{letter}{comma}"
  if style.is_in_capitals {
    return (short_number.upper_ascii(), short_street.upper_ascii())
  }

  (short_number, short_street)
}

test "a legible address has the same doors written short or in full, mistaken or not" (
  pick: u16,
  mistake: Mistake?,
  style: Style,
  search: Search,
) {
  door = town.doors[pick % town.doors.size]
  (number, street, zone) = miswritten(door, mistake else :zone(u8(door.zone)))
  (short_number, short_street) = written_short(number, street, style)
  (short, full) = (scan(short_number, short_street, zone), scan(number, street, zone))
  expect possible_for(town.directory, short, search) == possible_for(town.directory, full, search)
  expect short.fit(door) == full.fit(door) and short.fit(door) is not none
}

test "a smudge may hide any part of a short last word, or the space in front of it" {
  expect hidden_spellings("Mill R?") == ["Mill Road"]
    and hidden_spellings("Mill Ln?") == ["Mill Lane"]
  for reading in ["Mill ??", "Mill ???", "Mill???"] {
    expect ["Mill Street", "Mill Road", "Mill Lane"].all(it => hidden_spellings(reading).has(it))
  }

  for reading in ["", "Mill Road", "Mill ?", "Mill ?x", "Mill ?oad", "???", "?éé"] {
    expect hidden_spellings(reading).is_empty()
  }
}

test "smudges never rule out the door of a short address, or add a mistake to it" (
  pick: u16,
  mistake: Mistake?,
  style: Style,
  mask: u16,
) {
  door = town.doors[pick % town.doors.size]
  (number, street, zone) = miswritten(door, mistake else :zone(u8(door.zone)))
  (short_number, short_street) = written_short(number, street, Style { ..style, has_commas: false })
  reading =
    scan(short_number, blotted(short_street, mask) + if style.has_commas { "," } else { "" }, zone)
  expect reading.fit(door) is not none
  expect mistake is not none or reading.fit(door) == :exact
}
