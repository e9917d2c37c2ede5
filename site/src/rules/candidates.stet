// The places where a letter might belong, given all that's still possible about it.
import time { Date }
import ./addressees { Addressee, addressees_for, may_be_for }
import ./addresses { Directory, Door, Order, Route }
import ./people { Person }
import ./readings { fits }
import ./scans { Scan }

// The letter is for one of these names, at one of these doors, and was posted on one of these days.
pub data Possible { doors: List<Door>, names: List<Addressee>, days: List<Date> }

pub spec fn Possible.size(self) -> Int { @doors.size + @names.size + @days.size }

pub spec fn Possible.has_name(self, directory: Directory, name: Str) -> Bool {
  any it in @names { it.stands_for(directory, name) }
}

pub spec fn Possible.is_within(self, wider: Possible) -> Bool {
  every door in @doors { wider.doors.has(door) }
    and every name in @names { wider.names.has(name) }
    and every day in @days { wider.days.has(day) }
}

// `door` is the address that the sender meant, and `order` sends the letter on from there.
pub data Candidate { door: Door, order: Order? = none }

pub fn Candidate.destination(self) -> Door {
  if @order is some(order) { order.to } else { @door }
}

pub fn Candidate.route(self) -> Route { @destination().route }

pub spec fn are_listed(directory: Directory, candidates: [Candidate]) -> Bool {
  every it in candidates { directory.has(it.door) and directory.has(it.destination()) }
}

// A letter's first search suspects the sender of a mistake only if no door fits exactly. The wider
// one, which the clerk has to ask for, always does.
pub type Search = first | wider

pub fn possible_for(directory: Directory, scan: Scan, search: Search) -> Possible {
  Possible {
    doors: doors_for(directory, scan, search),
    names: addressees_for(directory, scan.name),
    days: scan.days(),
  }
}

pub spec fn may_be_meant(directory: Directory, scan: Scan, search: Search, door: Door) -> Bool {
  opaque

  directory.has(door)
    and (scan.agrees_with(door)
      or (scan.fit(door) is not none
        and (search == :wider
          or every other: Door { not (directory.has(other) and scan.fits_exactly(other)) })))
}

// A door that was addressed correctly may be meant, whatever is smudged, and however many zeros its
// number was written with.
pub proof fn a_sound_address_is_kept(directory: Directory, scan: Scan, door: Door, width: Size) {
  require directory.has(door) and fits(scan.number, door.number.zero_pad(width))
  require scan.fits_street(door.street) and fits(scan.zone, "{door.zone}")
  claim if scan.agrees_with(door) returns _ {
    every search: Search { may_be_meant(directory, scan, search, door) }
  }
}

fn doors_for(directory: Directory, scan: Scan, search: Search) -> List<Door> {
  claim every door: Door {
    result.has(door) == may_be_meant(directory, scan, search, door)
  }

  doors = directory.doors()
  if search == :first and doors.any(door => scan.fits_exactly(door)) {
    doors.filter(door => scan.agrees_with(door))
  } else {
    doors.filter(door => scan.fit(door) is not none)
  }
}

pub fn wider_search_adds_a_door(directory: Directory, scan: Scan) -> Bool {
  claim result == any door: Door {
    may_be_meant(directory, scan, :wider, door) and not may_be_meant(directory, scan, :first, door)
  }

  first = doors_for(directory, scan, :first)
  doors_for(directory, scan, :wider).any(door => not first.has(door))
}

// Whether some name and day that are still possible would leave the letter at this door.
fn Possible.may_stay_at(self, directory: Directory, door: Door) -> Bool {
  @names.any(name => @days.any(day => name.may_stay_at(directory, door, day)))
}

pub fn Possible.may_follow(self, order: Order) -> Bool {
  @doors.has(order.from)
    and @names.any(name => name.fits_mover_of(order))
    and @days.any(day => order.covers(day))
}

// Whether every name that's still possible singles out the order's mover, and it covers every day.
pub fn Possible.is_sure_of(self, order: Order) -> Bool {
  claim result
    == (every name in @names { name.singles_out(order) }
      and every day in @days { order.first_day <= day <= order.last_day })

  @names.all(name => name.singles_out(order)) and @days.all(day => order.covers(day))
}

pub fn Possible.candidates(self, directory: Directory) -> List<Candidate> {
  claim every candidate in result { @doors.has(candidate.door) }
  claim if every door in @doors { directory.has(door) } { are_listed(directory, result) }

  // A candidate is forwarded only by an order from its door, for a name and a day that are
  // possible.
  claim every candidate in result {
    if candidate.order is some(order) {
      directory.orders.has(order)
        and order.from == candidate.door
        and any name in @names { name.fits_mover_of(order) }
        and any day in @days { order.first_day <= day <= order.last_day }
    }
  }

  // It stays only if some name fits nobody there, or someone who has no order on some day.
  claim every candidate in result {
    if candidate.order is none {
      any name in @names {
        every it in name.residents { it.door != candidate.door } or any it in name.residents {
          it.door == candidate.door and any day in @days {
            every order in directory.orders {
              not (order.from == it.door
                and order.person == it.person
                and order.first_day <= day <= order.last_day)
            }
          }
        }
      }
    }
  }

  claim every door in @doors {
    if @may_stay_at(directory, door) { result.has(Candidate { door }) }
  }

  claim every order in directory.orders {
    if @may_follow(order) { result.has(Candidate { door: order.from, order }) }
  }

  // If following an order is all that's left, then no name or day escapes it.
  claim if result is [only] and only.order is some(order) { @is_sure_of(order) }

  staying = @doors.filter(door => @may_stay_at(directory, door))
  moving = directory.orders.filter(order => @may_follow(order))

  // If nothing stays at its door, everyone there whom a name fits has an order on every day.
  prove every order in moving {
    every name in @names {
      every day in @days {
        if staying.is_empty() and moving.size == 1 { name.singles_out(order) and order.covers(day) }
      }
    }
  } by {
    prove not @may_stay_at(directory, order.from)
    prove not name.may_stay_at(directory, order.from, day)
    prove every it in name.residents {
      if it.door == order.from {
        directory.order_for(it.door, it.person, day) is some(own)
          and moving.has(own)
          and own == order
      }
    }
  }

  staying.map(door => Candidate { door })
    + moving.map(order => Candidate { door: order.from, order })
}

// The routes that these candidates are on, in the order of the trays.
pub fn routes_of(candidates: [Candidate]) -> List<Route> {
  claim result.all_distinct(route => route)
  claim every route: Route {
    result.has(route) == any candidate in candidates { candidate.route() == route }
  }

  Route.all.filter(route => candidates.any(candidate => candidate.route() == route))
}

// For as long as a letter's door, name and day are all still possible, the place where it belongs
// is among the candidates.
pub proof fn is_a_candidate(
  directory: Directory,
  possible: Possible,
  door: Door,
  name: Str,
  person: Person,
  day: Date,
) {
  require possible.doors.has(door) and possible.has_name(directory, name) and possible.days.has(day)
  require may_be_for(directory, door, name, person)
  claim possible.candidates(directory)
    .has(Candidate { door, order: directory.order_for(door, person, day) })
}
