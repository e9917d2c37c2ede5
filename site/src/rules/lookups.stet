// Reads a search of the directory as the desk reads a legible address.
import unicode
import ./addresses { Directory, Door }
import ./short_forms { plain_number, plain_street }

// The doors that have this address, or that are in this street. It's none if the search is neither.
pub fn look_up(directory: Directory, search: Str) -> List<Door>? {
  claim if result is some(doors) {
    every door in doors { directory.has(door) }
  }

  words = unicode.words(search).list()
  if address_in(words) is some((digits, start)) {
    in_street = directory.doors().filter(door => door.street.lower_ascii().starts_with(start))
    if in_street.is_empty() { return none }
    return in_street.filter(door => digits.to_int() == Int(door.number))
  }

  street = plain_street(words.join(" "))
  in_street = directory.doors().filter(door => door.street.equals_no_case_ascii(street))
  if in_street.is_empty() { none } else { in_street }
}

// Reads "No. 7a Mill Rd" as "7" and "mill road".
fn address_in(words: [Str]) -> (Text, Text)? {
  if words.is_empty() { return none }
  street_at = 1 + try words[1..].find_where(word => word[0].lower_ascii() is 'a'..='z')
  number = words[..street_at].join(" ")
  digits = plain_number(number)
  if digits.is_empty() or not digits.bytes.all(byte => byte.is_digit()) { return none }
  (digits, plain_street(words[street_at..].join(" ")).lower_ascii())
}
