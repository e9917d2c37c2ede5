// Tidewell in 1962. Its streets are named to be mistaken for each other, and its routes pay no
// attention to its postal zones.
import time { Date }
import ../rules/addresses {
  Directory, Door, HouseNumber, Order, Resident, Route, Stretch, find_door, side_of,
}
import ../rules/people { Person, Title }

pub const name = "Tidewell"
pub const year = 1962

const stretches: List<Stretch> = both_sides("Beacon Road", 1, 12, 4, :gull)
  + both_sides("Bell Street", 1, 12, 3, :heron)
  + both_sides("Chapel Street", 1, 12, 2, :lark)
  + both_sides("Chapel Street", 13, 24, 4, :gull)
  + both_sides("Church Street", 1, 12, 1, :wren)
  + both_sides("Church Street", 13, 24, 3, :heron)
  + one_side("High Street", 1, 31, 1, :wren)
  + one_side("High Street", 2, 16, 1, :wren)
  + one_side("High Street", 18, 32, 1, :robin)
  + one_side("High Street", 33, 63, 2, :lark)
  + one_side("High Street", 34, 48, 2, :robin)
  + one_side("High Street", 50, 64, 2, :lark)
  + both_sides("Hill Lane", 1, 32, 2, :lark)
  + both_sides("Hill Road", 1, 12, 2, :lark)
  + both_sides("Market Street", 1, 16, 3, :robin)
  + both_sides("Market Street", 17, 32, 4, :robin)
  + both_sides("Mill Lane", 1, 32, 1, :wren)
  + both_sides("Mill Road", 1, 16, 3, :heron)
  + both_sides("Pear Row", 1, 12, 1, :wren)
  + both_sides("Peat Row", 1, 12, 3, :heron)
  // The even side of Quay Side is the sea.
  + one_side("Quay Side", 1, 15, 3, :heron)
  + one_side("Quay Side", 17, 31, 4, :gull)
  + both_sides("Rope Walk", 1, 16, 4, :gull)
  + both_sides("Rose Walk", 1, 16, 3, :heron)
  + one_side("Station Road", 1, 11, 2, :lark)
  + one_side("Station Road", 2, 12, 1, :wren)
  + one_side("Station Road", 13, 23, 4, :robin)
  + one_side("Station Road", 14, 24, 3, :robin)
  + one_side("Station Road", 25, 35, 4, :gull)
  + one_side("Station Road", 26, 36, 3, :heron)
  + both_sides("Well Street", 1, 12, 4, :gull)

const ida = person(:mrs, "Ida", "Pell")
const tom = person(:mr, "Tom", "Ashby")
const nora = person(:miss, "Nora", "Finch")
const hugh = person(:mr, "Hugh", "Marsh")
const ada = person(:miss, "Ada", "Quill")
const ava = person(:miss, "Ava", "Quill")
const leo = person(:mr, "Leo", "Varga")
const may = person(:mrs, "May", "Okafor")
const sam = person(:mr, "Sam", "Tully")

const orders: List<Order> = [
  order(ida, door(7, "Pear Row"), door(9, "Rope Walk"), date(5, 1), date(8, 31)),
  order(tom, door(21, "Quay Side"), door(12, "Hill Lane"), date(3, 1), date(6, 14)),
  order(nora, door(10, "Bell Street"), door(40, "High Street"), date(6, 16), date(9, 30)),
  order(hugh, door(26, "Mill Lane"), door(5, "Peat Row"), date(6, 4), date(6, 24)),
  order(ada, door(55, "High Street"), door(8, "Rose Walk"), date(4, 9), date(7, 8)),
  order(ava, door(55, "High Street"), door(4, "Well Street"), date(6, 12), date(12, 31)),
  order(leo, door(6, "Market Street"), door(27, "Market Street"), date(2, 1), date(7, 31)),
  order(may, door(3, "Beacon Road"), door(6, "Church Street"), date(1, 15), date(6, 17)),
  order(sam, door(8, "Chapel Street"), door(11, "Mill Road"), date(6, 25), date(10, 31)),
]

const stayers: List<Resident> = [
  Resident { person: person(:mr, "Ivo", "Pell"), door: door(7, "Pear Row") },
  Resident { person: person(:mrs, "Joan", "Ashby"), door: door(21, "Quay Side") },
  Resident { person: person(:mr, "Sid", "Tully"), door: door(8, "Chapel Street") },
]

pub const directory: Frozen<Directory> = Frozen.of(
  Directory(stretches, orders, stayers: stayers) catch _ {
    panic("Tidewell's directory contradicts itself")
  }
)

pub const doors = directory.doors()

// This is for addresses that are written in the source, so a wrong one is a bug.
pub fn door(number: Int, street: Str) -> Door {
  find_door(stretches, number, street) else panic("Tidewell has no such door")
}

pub fn date(month: Int, day: Int) -> Date {
  Date.of(year, month, day) else panic("the year has no such day")
}

fn person(title: Title, first_name: Str, surname: Str) -> Person {
  Person { title, first_name, surname }
}

fn order(mover: Person, from: Door, to: Door, first_day: Date, last_day: Date) -> Order {
  Order { person: mover, from, to, first_day, last_day }
}

fn one_side(
  street: Str,
  first: HouseNumber,
  last: HouseNumber,
  zone: Int,
  route: Route,
) -> List<Stretch> {
  [Stretch { street, side: side_of(first), first, last, zone, route }]
}

fn both_sides(
  street: Str,
  first: HouseNumber,
  last: HouseNumber,
  zone: Int,
  route: Route,
) -> List<Stretch> {
  one_side(street, first, last - 1, zone, route) + one_side(street, first + 1, last, zone, route)
}
