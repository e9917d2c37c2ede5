import ./helpers { shortened }
import ../town/town

fn addresses(search: Str) -> List<Text>? {
  look_up(town.directory, search).map(doors => doors.map(door => door.address()))
}

test "every door's address finds that door and no other, however it's written" {
  set_time_limit(120s)
  for door in town.doors {
    (number, street, short) = (door.number, door.street, shortened(door.street))
    for search in [
      "{number} {street}",
      "No. {number}a {short}.",
      "no {number}B, {short.upper_ascii()}.,",
      " 0{number} ,\u{a0} {street.lower_ascii()} ",
    ] {
      expect look_up(town.directory, search) == some([door])
    }
  }
}

test "a number and the start of a street find just the doors whose addresses begin so" (
  number: u8,
  pick: u16,
  size: u8,
) {
  street = town.doors[pick % town.doors.size].street
  search = "{number % 70} {street[..1 + size % street.size]}"
  all = town.doors.map(door => door.address())
  expect addresses(search) == all.filter(address => address.starts_with(search.trim()))
}

test "every street finds its own doors, short or in full" {
  for stretch in town.directory.stretches {
    (street, short) = (stretch.street, shortened(stretch.street))
    for search in [street, short, "{short.lower_ascii()}."] {
      expect look_up(town.directory, search) == town.doors.filter(door => door.street == street)
    }
  }
}

test "an address with no door finds nothing, however near it comes" {
  search = each("0 Mill Lane", "33 Mill Lane", "2 Quay Side", "99999999999999999999 Mill Lane")
  expect addresses(search) == some([])
}

test "anything else is left to the table's own search" {
  search = each(
    "",
    " ",
    "5",
    "No. 5",
    "5 ,",
    ", Mill",
    "Mill",
    "Mill St",
    "Station St",
    "Mill Rd Heron",
    "4 Gull",
    "5 odd",
    "5 Road",
    "5 Mill St",
    "5 Mill Lane Wren",
    "Mill Lane 5",
    "1? Mill",
    "5 M?ll",
    "[5] Mill",
    "No.5 Mill",
    "5 a Mill",
    "-5 Mill",
    "1–15 Mill",
    "5 Mïll",
    "é é",
  )

  expect addresses(search) is none
}
