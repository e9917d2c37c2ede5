// The short ways in which people write an address. None of them is a mistake.
import ./readings { fits, gap }

// A street's last word, with the space in front of it.
pub table Ending | full: Str | short: Str | dotted: Str {
  street         | " Street" | " St"      | " St."
  road           | " Road"   | " Rd"      | " Rd."
  lane           | " Lane"   | " Ln"      | " Ln."
}

const end_marks = ascii_set(",. ")

// Drops any commas and full stops from the end of a reading.
pub fn unpunctuated(reading: Str) -> Str { reading.trim_end_chars(end_marks) }

// A name that's nothing but punctuation is nobody's, whereas an empty one might be anybody's.
pub fn plain_name(reading: Str) -> Str {
  if unpunctuated(reading).is_empty() { reading } else { unpunctuated(reading) }
}

// Reads "No. 7a," as "7". Only what's legible is dropped.
pub fn plain_number(reading: Str) -> Str {
  whole = unpunctuated(reading)
  number = after(whole, "no. ") else after(whole, "no ") else whole
  match number.bytes {
    [.., before, letter]
      if letter.lower_ascii() is 'a'..='z' and (before.is_digit() or before == gap) =>
        number[..number.size - 1]
    else => number
  }
}

fn after(reading: Str, prefix: Str) -> Str? {
  if reading.first_bytes(prefix.size).lower_ascii() == prefix {
    reading[prefix.size..]
  } else {
    none
  }
}

// Reads "Mill Rd." as "Mill Road", if its last word is legible.
pub fn plain_street(reading: Str) -> Text {
  street = unpunctuated(reading)
  for ending in Ending.all {
    tail = street.last_bytes(ending.short.size)
    if tail.lower_ascii() == ending.short.lower_ascii() {
      return street[..street.size - tail.size] + ending.full
    }
  }

  street
}

// The reading in full, for each short last word that its smudges may hide. So "Mill R?" gives
// "Mill Road", and "Mill???" gives that and two more.
pub fn hidden_spellings(reading: Str) -> List<Text> {
  var spellings = List<Text>()
  for ending in Ending.all {
    for short in [ending.short, ending.dotted] {
      tail = reading.last_bytes(short.size)
      head = reading[..reading.size - tail.size]
      has_word_before = not head.is_empty() and not head.ends_with(" ")
      if has_word_before and tail.has(gap) and fits(tail, short) {
        spellings.push(head + ending.full)
      }
    }
  }

  spellings
}

// A legible street is read the same whether it's written short or in full, so all that follows is
// the same too.
pub proof fn a_short_street_is_the_full_one(
  stem: Str,
  ending: Ending,
  has_stop: Bool,
  has_comma: Bool,
) {
  spec short = if has_stop { ending.dotted } else { ending.short }
  spec comma = if has_comma { "," } else { "" }

  require stem.size < 1 << 40

  claim plain_street("{stem}{short}{comma}") == "{stem}{ending.full}"
  claim plain_street("{stem}{ending.full}{comma}") == "{stem}{ending.full}"
}

pub proof fn a_number_is_read_bare(digits: Str, letter: Str) {
  require 1 <= digits.size < 1 << 40
    and every byte in digits.bytes { byte.is_digit() or byte == gap }
  require letter.size <= 1 and every byte in letter.bytes { byte is 'a'..='z' | 'A'..='Z' }
  claim every prefix in ["", "No ", "No. "] {
    every mark in ["", ",", "."] { plain_number("{prefix}{digits}{letter}{mark}") == digits }
  }
}
