// Compares what the machine read of one field with what might have been written there. A reading
// has a question mark for each character that couldn't be read, and is empty if the field is
// missing.

pub const gap = '?'

const most_typos = 2

pub fn is_smudged(reading: Str) -> Bool { reading.is_empty() or reading.has(gap) }

// Whether `text` agrees with all that's legible in the reading. Capitals make no difference.
pub fn fits(reading: Str, text: Str) -> Bool {
  claim result
    == (reading.is_empty()
      or (reading.size == text.size and every i in 0..reading.size {
        reading[i] == '?' or reading[i].lower_ascii() == text[i].lower_ascii()
      }))

  (seen, meant) = (reading.lower_ascii(), text.lower_ascii())
  if is_smudged(reading) { seen.is_empty() or fills_gaps(seen, meant) } else { seen == meant }
}

fn fills_gaps(seen: [u8], meant: [u8]) -> Bool {
  claim result
    == (seen.size == meant.size
      and every i in 0..seen.size { seen[i] == gap or seen[i] == meant[i] })

  if seen.size != meant.size { return false }
  for i, byte in seen {
    if byte != gap and byte != meant[i] { return false }
  }

  true
}

// Whether a sender who meant `street` might have written this, by misspelling it or by calling a
// lane a road.
pub fn resembles(reading: Str, street: Str) -> Bool {
  (seen, meant) = (reading.lower_ascii(), street.lower_ascii())
  if may_begin_with(seen, meant.cut(' ').0) { return true }
  if (seen.size - meant.size).abs() > most_typos { return false }
  count_typos(seen, meant) <= most_typos
}

// The space after the word may be under a gap too, if another word can follow it at once.
fn may_begin_with(seen: [u8], word: [u8]) -> Bool {
  if seen.size < word.size or not fills_gaps(seen[..word.size], word) { return false }
  match seen[word.size..] {
    [] | [' ', ..] => true
    [first, next, ..] => first == gap and next != ' '
    else => false
  }
}

// This is Levenshtein's distance, except that a gap stands for any character at no cost.
fn count_typos(seen: [u8], meant: [u8]) -> Int {
  var above = List.filled_by(meant.size + 1, column => Int(column))
  for row, byte in seen {
    var costs: List<Int> = [row + 1]
    for column, other in meant {
      change = if byte == gap or byte == other { 0 } else { 1 }
      costs.push(min(above[column] + change, min(above[column + 1], costs[column]) + 1))
    }

    above = costs
  }

  above[meant.size]
}
