import ../town/town

const mill_lane = Stretch {
  street: "Mill Lane",
  side: :odd,
  first: 3,
  last: 9,
  zone: 1,
  route: :wren,
}

test "a stretch has every other number, from its first to its last" {
  expect mill_lane.doors().map(door => Int(door.number)) == [3, 5, 7, 9]
}

test "Tidewell has 380 doors, and none on the sea side of the quay" {
  expect town.directory.doors().size == 380
  expect find_door(town.directory.stretches, 7, "Quay Side")?.route == Route.heron
  expect find_door(town.directory.stretches, 8, "Quay Side") is none
  expect find_door(town.directory.stretches, 0, "Mill Lane") is none
}

test "two stretches can't share a number" {
  rival = Stretch { ..mill_lane, first: 9, last: 15, route: :gull }
  expect Directory([mill_lane, rival], []) fails Flaw.overlapping_stretches
  expect Directory([mill_lane, Stretch { ..rival, first: 11 }], []).doors().size == 7
}

test "an order can't lead to a door that doesn't exist" {
  expect Directory([mill_lane], [town.directory.orders[0]]) fails Flaw.unknown_door
}

test "nobody can stay at a door that doesn't exist" {
  expect Directory([mill_lane], [], stayers: town.directory.stayers) fails Flaw.unknown_door
}

test "nobody can have two orders on one day" {
  first = town.directory.orders[0]
  onward = Order { ..first, from: first.to, to: first.from, first_day: first.last_day }
  expect Directory(town.directory.stretches, [first, onward]) fails Flaw.clashing_orders
}

test "someone may move again the day after their order ends, and each day has its own order" {
  first = town.directory.orders[0]
  second = Order {
    ..first,
    to: town.door(1, "Mill Lane"),
    first_day: town.date(9, 1),
    last_day: town.date(9, 1),
  }

  directory = Directory(town.directory.stretches, [first, second])
  expect directory.order_for(first.from, first.person, town.date(8, 31)) == first
  expect directory.order_for(first.from, first.person, town.date(9, 1)) == second
  expect directory.order_for(first.from, first.person, town.date(9, 2)) is none
}

test "an order is for one person at one door, from its first day to its last" {
  (home, hugh) =
    (town.door(26, "Mill Lane"), Person { title: :mr, first_name: "Hugh", surname: "Marsh" })
  days = [3, 4, 24, 25].map(day => town.directory.order_for(home, hugh, town.date(6, day)))
  expect days.map(order => order is not none) == [false, true, true, false]
  midsummer = town.date(6, 21)
  expect town.directory.order_for(home, Person { ..hugh, first_name: "Edith" }, midsummer) is none
  expect town.directory.order_for(town.door(28, "Mill Lane"), hugh, midsummer) is none
}
