// Short ways for tests to write a scan.
import ./scans { Scan }
import ../town/town

pub fn scan(number: Str, street: Str, zone: Str, name: Str = "Pat Doe", day: Str = "15") -> Scan {
  Scan { name, number, street, zone, day, month: town.date(6, 1).year_month() }
}
