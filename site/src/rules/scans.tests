import ./helpers { Mistake, blotted, miswritten, scan }
import ../town/town

test "one mistake is forgiven, and named" {
  door = town.door(14, "Mill Lane")
  expect scan("1?", "?ill Lane", "").fit(door) == Fit.exact
  expect scan("14", "Mill Lane", "3").fit(door) == Fit.wrong_zone
  expect scan("14", "Mill Street", "1").fit(door) == Fit.wrong_street
  expect scan("41", "Mill Lane", "1").fit(door) == Fit.swapped_digits
  expect scan("13", "Mill Lane", "1").fit(door) == Fit.one_off
  expect scan("15", "Mill Lane", "1").fit(door) == Fit.one_off
}

test "two mistakes, or a wild one, rule a door out" {
  door = town.door(14, "Mill Lane")
  expect scan("41", "Mill Lane", "3").fit(door) is none
  expect scan("14", "Mill Street", "3").fit(door) is none
  expect scan("16", "Mill Lane", "1").fit(door) is none
  expect scan("14", "Pear Row", "1").fit(door) is none
}

test "a wrong number is forgiven just when it's one out, or its two digits are swapped" {
  for door in town.doors.filter(door => door.street == "High Street") {
    reversed = "{door.number}".chars.list().reversed().map(digit => "{digit}").join("")
    for written in 0..=120 {
      is_near = (written - door.number).abs() <= 1 or "{written}" == reversed
      expect (scan("{written}", door.street, "").fit(door) is not none) == is_near
    }
  }
}

test "zeros in front of a number make no difference, and a sign makes it no number" {
  door = town.door(14, "Mill Lane")
  expect scan("014", "Mill Lane", "1").fit(door) == Fit.exact
  expect scan("00?4", "Mill Lane", "1").fit(door) == Fit.exact
  expect scan("015", "Mill Lane", "1").fit(door) == Fit.one_off
  expect scan("0?", "Mill Lane", "1").fit(door) is none
  expect scan("0", "Mill Lane", "1").fit(door) is none
  expect scan("+15", "Mill Lane", "1").fit(door) is none
}

test "one mistake is forgiven, whatever is smudged and however many zeros are in front" (
  pick: u16,
  mistake: Mistake,
  zeros: u8,
  masks: (u8, u16, u8),
) {
  door = town.doors[pick % town.doors.size]
  (number, street, zone) = miswritten(door, mistake)
  padded = "0".repeat(zeros % 3) + number
  reading = scan(blotted(padded, masks.0), blotted(street, masks.1), blotted(zone, masks.2))
  expect reading.fit(door) is not none
}

fn days_for(reading: Str) -> List<Int> {
  scan("", "", "", day: reading).days().map(date => Int(date.day))
}

test "a smudged postmark leaves the days that fit it" {
  expect days_for("?4") == [4, 14, 24]
  expect days_for("3?") == [30]
  expect days_for("5") == [5] and days_for("05") == [5]
  expect days_for("").size == 30 and days_for("??").size == 30
}

test "an impossible postmark could be any day of its month" { expect days_for("31").size == 30 }
