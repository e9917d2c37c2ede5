// What the sorting machine made of an envelope, and which doors and days agree with that.
import time { Date, YearMonth }
import ./addresses { Door, HouseNumber }
import ./readings { fits, is_smudged, resembles }
import ./short_forms { hidden_spellings, plain_name, plain_number, plain_street }

// If two fields would make equally good questions, the earlier one is asked for.
pub type Field = street | number | zone | name | day

// Each text is a reading, which may have gaps. The postmark's month is always legible.
pub data Scan { name: Text, number: Text, street: Text, zone: Text, day: Text, month: YearMonth }

// The rules go by this, so that it makes no difference whether what's legible was written short.
pub fn Scan.plain(self) -> Scan {
  Scan {
    ..self,
    name: plain_name(@name),
    number: plain_number(@number),
    street: plain_street(@street),
  }
}

pub fn Scan.reading(self, field: Field) -> Str {
  match field {
    :street => @street
    :number => @number
    :zone => @zone
    :name => @name
    :day => @day
  }
}

// How a door agrees with a scan: exactly, but for one mistake, or only if a smudge hides a zero in
// front of its number. The likelier ones come first.
pub type Fit = exact | wrong_zone | wrong_street | swapped_digits | one_off | hidden_zero

// A house number may be written with zeros in front, as in 07.
pub fn Scan.fits_number(self, number: Int) -> Bool { fits(@number, number.zero_pad(@number.size)) }

// A smudge may hide a last word that's written short.
pub fn Scan.fits_street(self, street: Str) -> Bool {
  claim if fits(@street, street) { result }

  fits(@street, street) or hidden_spellings(@street).any(spelling => fits(spelling, street))
}

pub fn Scan.resembles_street(self, street: Str) -> Bool {
  resembles(@street, street)
    or hidden_spellings(@street).any(spelling => resembles(spelling, street))
}

// Whether all that's legible agrees with the door, so that the sender needn't have made a mistake.
pub fn Scan.agrees_with(self, door: Door) -> Bool {
  @fits_number(door.number) and @fits_street(door.street) and fits(@zone, "{door.zone}")
}

// A zero in front is rare, so one that can't be seen doesn't make an exact fit.
pub fn Scan.fits_exactly(self, door: Door) -> Bool {
  @agrees_with(door) and not (@number.starts_with("?") and "{door.number}".size < @number.size)
}

// This is none if it would take more than one mistake to explain the door.
pub fn Scan.fit(self, door: Door) -> Fit? {
  match (@fits_number(door.number), @fits_street(door.street), fits(@zone, "{door.zone}")) {
    (true, true, true) => if @fits_exactly(door) { :exact } else { :hidden_zero }
    (true, true, false) => :wrong_zone
    (true, false, true) if @resembles_street(door.street) => :wrong_street
    (false, true, true) => @number_mistake(door.number)
    else => none
  }
}

fn Scan.number_mistake(self, meant: HouseNumber) -> Fit? {
  // 10 may turn into 01, but not into 1.
  if 10 <= meant <= 99 and @number.size >= 2 and @fits_number(meant % 10 * 10 + meant / 10) {
    return :swapped_digits
  }

  if @fits_number(meant - 1) or @fits_number(meant + 1) { :one_off } else { none }
}

// A day may be stamped as 05 or as 5.
pub fn Scan.fits_day(self, day: Date) -> Bool {
  fits(@day, "{day.day}") or fits(@day, Int(day.day).zero_pad(2))
}

pub proof fn a_legible_postmark_has_one_day(scan: Scan, a: Date, b: Date) {
  require not is_smudged(scan.day) and scan.fits_day(a) and scan.fits_day(b)
  claim a.day == b.day
}

pub spec fn Scan.is_in_month(self, day: Date) -> Bool {
  day.year == @month.year and day.month == @month.month
}

// A postmark that fits no day of its month says nothing, so then it may be any of them.
pub spec fn Scan.may_be_dated(self, day: Date) -> Bool {
  @is_in_month(day)
    and (@fits_day(day) or every other: Date { not (@is_in_month(other) and @fits_day(other)) })
}

// The days on which the letter may have been posted.
pub fn Scan.days(self) -> List<Date> {
  claim not result.is_empty()
  claim every day: Date { result.has(day) == @may_be_dated(day) }

  month = @days_of_month()
  fitting = month.filter(day => @fits_day(day))
  if fitting.is_empty() { month } else { fitting }
}

pub fn Scan.days_of_month(self) -> List<Date> {
  claim not result.is_empty()
  claim every day: Date {
    result.has(day) == (day.year == @month.year and day.month == @month.month)
  }

  var days = List<Date>()
  for number in 1..=31 {
    invariant every day: Date {
      days.has(day) == (day.year == @month.year and day.month == @month.month and day.day < number)
    }

    if Date.of(@month.year, @month.month, number) is some(day) { days.push(day) }
  }

  days
}
