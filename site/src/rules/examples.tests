// Short ways for tests to write a scan.
import ./scans { Scan }
import ../town/town

pub fn scan(number: Str, street: Str, zone: Str, name: Str = "Pat Doe", day: Str = "15") -> Scan {
  Scan { name, number, street, zone, day, month: town.date(6, 1).year_month() }
}

// Each bit of `mask` blots out one character.
pub fn blotted(text: Str, mask: Int) -> Text {
  var reading = ""
  for i, char in text.chars.list() {
    reading.push_char(if (mask >> i) % 2 == 1 { '?' } else { char })
  }

  reading
}
