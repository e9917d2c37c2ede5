// What the post office knows: which doors there are, who carries to them, and who has moved
// or stayed.
import time { Date }
import ./people { Person }

pub table Route | title: Str {
  wren          | "Wren"
  lark          | "Lark"
  robin         | "Robin"
  heron         | "Heron"
  gull          | "Gull"
}

pub type Side = odd | even
pub type HouseNumber = Int where 1 <= it <= 999

// A delivery point.
pub data Door { number: HouseNumber, street: Text, zone: Int, route: Route }

pub fn Door.address(self) -> Text { "{@number} {@street}" }

// A run of houses along one side of a street.
pub data Stretch {
  street: Text,
  side: Side,
  first: HouseNumber,
  last: HouseNumber,
  zone: Int,
  route: Route,
}

pub fn side_of(number: HouseNumber) -> Side {
  claim (result == :even) == (number / 2 * 2 == number)

  if number % 2 == 0 { :even } else { :odd }
}

pub fn Stretch.has(self, door: Door) -> Bool {
  door.street == @street
    and @first <= door.number <= @last
    and side_of(door.number) == @side
    and door.zone == @zone
    and door.route == @route
}

pub fn Stretch.doors(self) -> List<Door> {
  claim every door: Door { result.has(door) == @has(door) }

  var doors = List<Door>()
  for number in @first..=@last {
    if side_of(number) == @side {
      doors.push(Door { number, street: @street, zone: @zone, route: @route })
    }
  }

  doors
}

fn Stretch.overlaps(self, other: Stretch) -> Bool {
  @street == other.street and @side == other.side and @first <= other.last and other.first <= @last
}

pub data Resident { person: Person, door: Door }

// One person's mail is sent on from one door to another. Both of the days are included.
pub data Order { person: Person, from: Door, to: Door, first_day: Date, last_day: Date }

pub fn Order.covers(self, day: Date) -> Bool { @first_day <= day <= @last_day }

fn Order.clashes_with(self, other: Order) -> Bool {
  @person == other.person and @first_day <= other.last_day and other.first_day <= @last_day
}

pub fn is_listed(stretches: [Stretch], door: Door) -> Bool {
  stretches.any(stretch => stretch.has(door))
}

pub type Flaw = overlapping_stretches | unknown_door | clashing_orders

pub type Directory {
  pub readonly stretches: List<Stretch>,
  pub readonly orders: List<Order>,
  pub readonly stayers: List<Resident>,
}
  // No address is on two routes.
  claim every a in @stretches {
    every b in @stretches { a == b or not a.overlaps(b) }
  }
  // Mail is only ever forwarded between doors that exist.
  claim every order in @orders {
    is_listed(@stretches, order.from) and is_listed(@stretches, order.to)
  }
  // Nobody has two orders on one day, so there are no rival orders, chains or loops.
  claim every a in @orders {
    every b in @orders { a == b or not a.clashes_with(b) }
  }

pub fn Directory.new(
  take stretches: List<Stretch>,
  take orders: List<Order>,
  take stayers: List<Resident> = [],
) -> Directory {
  claim if succeeds {
    result.stretches == stretches and result.orders == orders and result.stayers == stayers
  }

  if stretches.any(a => stretches.any(b => a != b and a.overlaps(b))) {
    fail Flaw.overlapping_stretches
  }

  if not orders.all(order => is_listed(stretches, order.from) and is_listed(stretches, order.to)) {
    fail Flaw.unknown_door
  }

  if not stayers.all(stayer => is_listed(stretches, stayer.door)) { fail Flaw.unknown_door }
  if orders.any(a => orders.any(b => a != b and a.clashes_with(b))) { fail Flaw.clashing_orders }
  Directory { stretches, orders, stayers }
}

pub fn Directory.has(self, door: Door) -> Bool { is_listed(@stretches, door) }

// An address has one zone and one carrier, so it makes sense to speak of its right tray.
pub proof fn an_address_is_one_door(directory: Directory, a: Door, b: Door) {
  require directory.has(a) and directory.has(b) and a.number == b.number and a.street == b.street
  claim a == b
}

pub fn Directory.doors(self) -> List<Door> {
  claim every door: Door { result.has(door) == @has(door) }

  @stretches.flat_map(stretch => stretch.doors())
}

// A mover is listed at their old door, whatever the day.
pub spec fn Directory.lists(self, resident: Resident) -> Bool {
  @stayers.has(resident) or any order in @orders {
    order.person == resident.person and order.from == resident.door
  }
}

pub fn Directory.residents(self) -> List<Resident> {
  claim every resident: Resident { result.has(resident) == @lists(resident) }

  @orders.map(order => Resident { person: order.person, door: order.from }) + @stayers
}

// Finds the door that has this address, if there is one.
pub fn find_door(stretches: [Stretch], number: Int, street: Str) -> Door? {
  for stretch in stretches {
    door = Door {
      number: try HouseNumber.of(number),
      street,
      zone: stretch.zone,
      route: stretch.route,
    }

    if stretch.has(door) { return door }
  }

  none
}

// The order that sends on this person's mail from this door, for a letter posted on this day.
pub fn Directory.order_for(self, door: Door, person: Person, day: Date) -> Order? {
  claim if result is some(order) {
    @orders.has(order)
      and order.from == door
      and order.person == person
      and order.first_day <= day <= order.last_day
  }

  claim every order in @orders {
    if order.from == door and order.person == person and order.first_day <= day <= order.last_day {
      result == order
    }
  }

  @orders.first_where(order => order.from == door and order.person == person and order.covers(day))
}
