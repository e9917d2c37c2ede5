// Whom a letter may be for, going by the name on it.
import time { Date }
import ./addresses { Directory, Door, Order, Resident }
import ./people { Person }
import ./readings { fits, is_smudged }

// Names matter only for forwarding, so all that's kept of one is the residents whom it fits. They
// may be at any doors.
pub data Addressee { residents: List<Resident> }

pub spec fn Addressee.stands_for(self, directory: Directory, name: Str) -> Bool {
  every it: Resident {
    @residents.has(it) == (directory.lists(it) and it.person.goes_by(name))
  }
}

// A smudged name may always be one that fits nobody.
pub spec fn Addressee.agrees_with(self, directory: Directory, reading: Str) -> Bool {
  (is_smudged(reading) and @residents.is_empty())
    or any name: Text { fits(reading, name) and @stands_for(directory, name) }
}

// Whether the name fits this order's mover, and nobody else who's listed at their old door.
pub spec fn is_only_for(directory: Directory, name: Str, order: Order) -> Bool {
  order.person.goes_by(name) and every it: Resident {
    if directory.lists(it) and it.door == order.from and it.person.goes_by(name) {
      it.person == order.person
    }
  }
}

// A letter is for someone at its door whom its name fits, or else for someone who isn't listed
// there.
pub spec fn may_be_for(directory: Directory, door: Door, name: Str, person: Person) -> Bool {
  if directory.lists(Resident { person, door }) {
    person.goes_by(name)
  } else {
    every it: Resident {
      not (directory.lists(it) and it.door == door and it.person.goes_by(name))
    }
  }
}

pub fn addressee_of(directory: Directory, name: Str) -> Addressee {
  claim result.stands_for(directory, name)

  Addressee { residents: directory.residents().filter(it => it.person.is_called(name)) }
}

pub fn addressees_for(directory: Directory, reading: Str) -> List<Addressee> {
  claim not result.is_empty()
  claim every it in result { it.agrees_with(directory, reading) }
  claim every name: Text {
    if fits(reading, name) {
      any it in result { it.stands_for(directory, name) }
    }
  }

  if not is_smudged(reading) { return [addressee_of(directory, reading)] }
  names = listed_names(directory).filter(name => fits(reading, name))
  listed = Set.of(names.map(name => addressee_of(directory, name))).keys()

  // A name that fits anyone is one of their forms but for its capitals, and so fits the same
  // people.
  prove every name: Text {
    every it: Resident {
      every form: Text {
        if fits(reading, name)
            and directory.lists(it)
            and it.person.is_written(form)
            and form.lower_ascii() == name.lower_ascii() {
          any found in listed { found.stands_for(directory, name) }
        }
      }
    }
  } by {
    prove fits(reading, form)
    prove listed.has(addressee_of(directory, form))
  }

  listed + [Addressee { residents: [] }]
}

fn listed_names(directory: Directory) -> List<Text> {
  claim every it: Resident {
    every name: Text {
      if directory.lists(it) and it.person.is_written(name) { result.has(name) }
    }
  }

  directory.residents().flat_map(it => it.person.forms())
}

// Whether the name fits this order's mover. It may fit others at their old door too.
pub fn Addressee.fits_mover_of(self, order: Order) -> Bool {
  claim result == @residents.has(Resident { person: order.person, door: order.from })

  @residents.any(it => it.door == order.from and it.person == order.person)
}

// Whether it fits the mover, and nobody else at that door.
pub fn Addressee.singles_out(self, order: Order) -> Bool {
  @fits_mover_of(order) and @residents.all(it => it.door != order.from or it.person == order.person)
}

pub proof fn singles_out_as_its_name_does(
  addressee: Addressee,
  directory: Directory,
  name: Str,
  order: Order,
) {
  require addressee.stands_for(directory, name) and directory.orders.has(order)
  claim addressee.singles_out(order) == is_only_for(directory, name, order)
}

// Whether the name fits nobody at this door, or fits someone there who has no order that day.
pub fn Addressee.may_stay_at(self, directory: Directory, door: Door, day: Date) -> Bool {
  @residents.all(it => it.door != door)
    or @residents.any(it => it.door == door and directory.order_for(door, it.person, day) is none)
}
