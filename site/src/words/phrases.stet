// Short phrases for lists of numbers, dates and trays.
import time { Date }
import ../rules/addresses { Door, Order, Route }
import ../rules/groups { grouped }
import ../rules/inquiries { Tray }

// Joins items as in "a, b or c".
pub fn either(items: [Text]) -> Text {
  last = items.last() else return ""
  if items.size == 1 { last } else { "{items[..items.size - 1].join(", ")} or {last}" }
}

// Gives numbers as in "1–17, 19–31 odd or 40". A run takes at least three.
pub fn number_list(numbers: [Int]) -> Text {
  var left = Set.of(numbers).keys().sorted(), parts = List<Text>()
  while left.first() is some(first) {
    step = if run_end(left, first, 1) >= first + 2 { 1 } else { 2 }
    end = run_end(left, first, step)
    last = if end >= first + 2 * step { end } else { first }
    side = if step == 1 { "" } else if first % 2 == 0 { " even" } else { " odd" }
    parts.push(if last == first { "{first}" } else { "{first}–{last}{side}" })
    left = left.filter(number => number > last or (number - first) % step != 0)
  }

  either(parts)
}

fn run_end(numbers: [Int], first: Int, step: Int) -> Int {
  var last = first
  while numbers.has(last + step) { last += step }
  last
}

// Gives doors as in "10–19 Mill Lane; 4 Pear Row", or just counts them if that would be long.
pub fn door_list(doors: [Door]) -> Text {
  streets = grouped(doors, door => door.street)
  if streets.size > 3 {
    return "{Set.of(doors).size} doors in {streets.size} streets"
  }

  streets
    .map(same => "{number_list(same.map(door => Int(door.number)))} {same[0].street}")
    .join("; ")
}

pub fn month_name(day: Date) -> Str { time.month_names[day.month - 1] }

pub fn day_and_month(day: Date) -> Text { "{day.day} {month_name(day)}" }

pub fn period(order: Order) -> Text {
  "{day_and_month(order.first_day)} to {day_and_month(order.last_day)}"
}

pub fn tray_title(tray: Tray) -> Str {
  match tray {
    :route(route) => route.title
    :returns => "Returns"
  }
}

// The key that gives the answer at this position.
pub fn answer_key(position: Int) -> Text { "{Char(u8(Int('A') + position))}" }

// The key that throws a letter into this route's tray.
pub fn tray_key(route: Route) -> Text { "{Int(route) + 1}" }

expect number_list([44, 24, 34, 24]) == "24, 34 or 44"
expect number_list([1, 2, 3, 5, 7, 9, 12, 14]) == "1–3, 5–9 odd, 12 or 14"
expect number_list([2, 4, 5, 6, 9]) == "2–6 even, 5 or 9"
expect number_list([7]) == "7" and number_list([]).is_empty()

test "a list of numbers reads back as the same numbers" (small: List<u8>) {
  numbers = small.map(n => Int(n % 24) + 1)
  var read = List<Int>()
  for part in number_list(numbers).replace(" or ", ", ").split_text(", ") {
    (range, side) = part.cut(' ')
    (from, to) = range.cut_text("–")
    first = from.to_int() else continue
    last = (to else from).to_int() else panic("the run has no end")
    expect side is none or (side == "odd") == (first % 2 == 1)
    for number in first..=last by if side is none { 1 } else { 2 } { read.push(number) }
  }

  expect read.sorted() == Set.of(numbers).keys().sorted()
}
