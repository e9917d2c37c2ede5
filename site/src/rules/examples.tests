// Short ways for tests to write a scan, and a slow model of whom a name fits.
import ./addresses { Door }
import ./people { Person }
import ./scans { Scan }
import ../town/town

pub fn scan(number: Str, street: Str, zone: Str, name: Str = "Pat Doe", day: Str = "15") -> Scan {
  Scan { name, number, street, zone, day, month: town.date(6, 1).year_month() }.plain()
}

// Each bit of `mask` blots out one character.
pub fn blotted(text: Str, mask: Int) -> Text {
  var reading = ""
  for i, char in text.chars.list() {
    reading.push_char(if (mask >> i) % 2 == 1 { '?' } else { char })
  }

  reading
}

pub type Ending = lane | street | st | left_off

pub type Mistake =
  | zone(u8)
  | ending(Ending)
  | dropped_letter(u8)
  | wrong_letter(u8)
  | swapped_digits
  | one_under
  | one_over

// The number, street and zone that a sender writes, who means this door.
pub fn miswritten(door: Door, mistake: Mistake) -> (Text, Text, Text) {
  var number = "{door.number}", street = copy door.street, zone = "{door.zone}"
  (word, _) = door.street.cut(' ')
  match mistake {
    :zone(other) => zone = "{other % 10}"
    :ending(:left_off) => street = word
    :ending(ending) => street = "{word} {ending.name}"
    :dropped_letter(n) => street = street[..n % street.size] + street[n % street.size + 1..]
    :wrong_letter(n) => street = "{street[..n % street.size]}x{street[n % street.size + 1..]}"
    :swapped_digits => number = number.chars.list().reversed().map(digit => "{digit}").join("")
    :one_under => number = "{door.number - 1}"
    :one_over => number = "{door.number + 1}"
  }

  (number, street, zone)
}

// This takes a name apart word by word, and shares no code with the page.
pub fn is_theirs(name: Str, person: Person) -> Bool {
  var words: List<Text> = name.upper_ascii().words().list().map(word => "{word}")
  if words.pop() != person.surname.upper_ascii() or words.is_empty() { return false }
  if words[0].trim_suffix(".") == person.title.name.upper_ascii() { _ = words.remove(0) }
  first_name = person.first_name.upper_ascii()
  match words {
    [] => true
    [word] => word == first_name or word.trim_suffix(".") == first_name[..1]
    else => false
  }
}

pub fn untitled(person: Person) -> Text { "{person.first_name} {person.surname}" }
