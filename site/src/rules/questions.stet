// Chooses the one field that's most worth asking the clerk about.
import ./addressees { Addressee }
import ./addresses { Directory, Door, HouseNumber, Route }
import ./candidates { Candidate, Possible, routes_of }
import ./groups { grouped }
import ./scans { Field }

// Each answer has a key of its own, from A to Q.
pub const max_answers = 17

// Each answer is what would still be possible if the clerk gave it.
pub data Question { field: Field, answers: List<Possible> }

// The most routes that any answer leaves in doubt. If it's one, the question settles the letter.
pub fn Question.worst_case(self, directory: Directory) -> Int {
  claim every answer in @answers { routes_of(answer.candidates(directory)).size <= result }
  claim @answers.is_empty()
    or any answer in @answers { routes_of(answer.candidates(directory)).size == result }

  @answers.map(answer => routes_of(answer.candidates(directory)).size).max() else 0
}

// How many candidates would still need another question.
fn Question.unsettled(self, directory: Directory) -> Int {
  left = @answers.map(answer => answer.candidates(directory))
  left.filter(candidates => routes_of(candidates).size > 1).sum(candidates => candidates.size)
}

// This is none if no field tells the candidates apart.
pub fn best_question(directory: Directory, possible: Possible, fields: [Field]) -> Question? {
  claim if result is some(best) { fields.has(best.field) and best.divides(possible) }
  claim if result is none {
    every field in fields { is_not_worth_asking(directory, possible, field) }
  }

  claim every field in fields {
    if question_about(directory, possible, field) is some(other) {
      result is some(best) and best.worst_case(directory) <= other.worst_case(directory)
    }
  }

  questions = fields.filter_map(field => question_about(directory, possible, field))
  questions.min_by(it => (it.worst_case(directory), it.unsettled(directory), it.answers.size))
}

// There's a key for each answer, and each rules something out. Whatever the truth is, one answer
// is true, and the field that's asked about is enough to tell which.
pub spec fn Question.divides(self, possible: Possible) -> Bool {
  2 <= @answers.size <= max_answers
    and is_partition(@answers, possible, @field)
    and every answer in @answers { answer.size() < possible.size() }
}

pub spec fn is_partition(parts: [Possible], whole: Possible, field: Field) -> Bool {
  every part in parts { is_part(part, whole, field) and has_one_value(part, field) }
    and every i in 0..parts.size {
      every j in 0..parts.size { i == j or not have_in_common(parts[i], parts[j], field) }
    }
    and every door in whole.doors {
      every name in whole.names {
        every day in whole.days {
          any part in parts {
            part.doors.has(door) and part.names.has(name) and part.days.has(day)
          }
        }
      }
    }
}

// A part has some of the values of one field, and brings in nothing new. It leaves the rest alone.
pub spec fn is_part(part: Possible, whole: Possible, field: Field) -> Bool {
  part.is_within(whole) and match field {
    :street | :number | :zone =>
      not part.doors.is_empty() and part.names == whole.names and part.days == whole.days
    :name => not part.names.is_empty() and part.doors == whole.doors and part.days == whole.days
    :day => not part.days.is_empty() and part.doors == whole.doors and part.names == whole.names
  }
}

// Numbers, names and days may be lumped together, but each street or zone is an answer of its own.
pub spec fn has_one_value(part: Possible, field: Field) -> Bool {
  every door in part.doors {
    (field != :street or door.street == part.doors[0].street)
      and (field != :zone or door.zone == part.doors[0].zone)
  }
}

// Whether some value of this field is in both.
pub spec fn have_in_common(one: Possible, other: Possible, field: Field) -> Bool {
  match field {
    :street => any a in one.doors {
      any b in other.doors { a.street == b.street }
    }
    :number => any a in one.doors {
      any b in other.doors { a.number == b.number }
    }
    :zone => any a in one.doors {
      any b in other.doors { a.zone == b.zone }
    }
    :name => any name in one.names { other.names.has(name) }
    :day => any day in one.days { other.days.has(day) }
  }
}

// Asking would be no help, or would take more keys than there are.
pub spec fn is_not_worth_asking(directory: Directory, possible: Possible, field: Field) -> Bool {
  makes_no_difference(directory, possible, field)
    or answers_about(directory, possible, field).size > max_answers
}

// Whether learning this field would be no help in sorting the letter.
pub spec fn makes_no_difference(directory: Directory, possible: Possible, field: Field) -> Bool {
  match field {
    :street => every door in possible.doors { door.street == possible.doors[0].street }
    :zone => every door in possible.doors { door.zone == possible.doors[0].zone }
    :number => every door in possible.doors {
      routes_at(directory, possible, door.number)
        == routes_at(directory, possible, possible.doors[0].number)
    }
    :name => every order in directory.orders {
      if possible.may_follow(order) {
        every name in possible.names {
          name.fits_mover_of(order)
            and name.singles_out(order) == possible.names[0].singles_out(order)
        }
      }
    }
    :day => every order in directory.orders {
      if possible.may_follow(order) {
        every day in possible.days { order.covers(day) }
      }
    }
  }
}

// This is none if the field would have only one answer, or more than there are keys for.
pub fn question_about(directory: Directory, possible: Possible, field: Field) -> Question? {
  claim if result is some(question) { question.field == field and question.divides(possible) }
  claim if result is none { is_not_worth_asking(directory, possible, field) }

  answers = answers_about(directory, possible, field)
  if 2 <= answers.size <= max_answers { Question { field, answers } } else { none }
}

pub fn answers_about(directory: Directory, possible: Possible, field: Field) -> List<Possible> {
  claim is_partition(result, possible, field)
  claim result.size >= 2 or makes_no_difference(directory, possible, field)
  claim every answer in result { result.size == 1 or answer.size() < possible.size() }

  match field {
    :street => by_street(possible)
    :zone => by_zone(possible)
    :number => by_number(directory, possible)
    :name => by_name(directory, possible)
    :day => by_day(directory, possible)
  }
}

fn by_street(possible: Possible) -> List<Possible> {
  claim is_partition(result, possible, :street)
  claim every answer in result { result.size == 1 or answer.size() < possible.size() }

  grouped(possible.doors, door => door.street).map(doors => Possible { ..possible, doors })
}

fn by_zone(possible: Possible) -> List<Possible> {
  claim is_partition(result, possible, :zone)
  claim every answer in result { result.size == 1 or answer.size() < possible.size() }

  in_order = possible.doors.sorted_by(door => door.zone)
  grouped(in_order, door => door.zone).map(doors => Possible { ..possible, doors })
}

// The clerk needn't tell apart two numbers that lead to the same routes.
fn by_number(directory: Directory, possible: Possible) -> List<Possible> {
  claim is_partition(result, possible, :number)
  claim result.size >= 2 or makes_no_difference(directory, possible, :number)
  claim every answer in result { result.size == 1 or answer.size() < possible.size() }

  numbers = Set.of(possible.doors.map(door => door.number)).keys().sorted()
  alike = grouped(numbers, number => routes_at(directory, possible, number))

  // Each door is in just one group, and each group has a door that the others lack.
  prove every group in alike {
    any door in possible.doors { door.number == group[0] }
  }

  prove every door in possible.doors {
    any group in alike { group.has(door.number) }
  }

  prove every i in 0..alike.size {
    every j in 0..alike.size {
      every number in alike[i] { i == j or not alike[j].has(number) }
    }
  }

  prove every i in 0..alike.size {
    if alike.size > 1 {
      any door in possible.doors {
        door.number == alike[if i == 0 { 1 } else { 0 }][0] and not alike[i].has(door.number)
      }
    }
  }

  alike.map(group => with_numbers(possible, group))
}

fn routes_at(directory: Directory, possible: Possible, number: HouseNumber) -> List<Route> {
  routes_of(with_numbers(possible, [number]).candidates(directory))
}

fn with_numbers(possible: Possible, numbers: [HouseNumber]) -> Possible {
  claim result.names == possible.names and result.days == possible.days
  claim every door in result.doors { possible.doors.has(door) and numbers.has(door.number) }
  claim every door in possible.doors {
    if numbers.has(door.number) { result.doors.has(door) } else { result.size() < possible.size() }
  }

  Possible { ..possible, doors: possible.doors.filter(door => numbers.has(door.number)) }
}

// Nor need they tell apart two names, or two days, that the forwarding orders treat alike.
fn by_name(directory: Directory, possible: Possible) -> List<Possible> {
  claim is_partition(result, possible, :name)
  claim result.size >= 2 or makes_no_difference(directory, possible, :name)
  claim every answer in result { result.size == 1 or answer.size() < possible.size() }

  alike = grouped(possible.names, name => prospects(directory, possible, name))

  // Names in one group have the same candidates, so an order that's for one is for them all.
  prove every order in directory.orders {
    every a in possible.names {
      every b in possible.names {
        if alike.size < 2 and possible.may_follow(order) and a.fits_mover_of(order) {
          b.fits_mover_of(order) and a.singles_out(order) == b.singles_out(order)
        }
      }
    }
  } by {
    prove prospects(directory, possible, a) == prospects(directory, possible, b)
  }

  alike.map(names => Possible { ..possible, names })
}

// A name that fits several people may have the same candidates as one that could earn a label. So
// this gives the candidates, and then those of them whose mover the name singles out.
fn prospects(
  directory: Directory,
  possible: Possible,
  name: Addressee,
) -> (List<Candidate>, List<Candidate>) {
  claim every order in directory.orders {
    if possible.may_follow(order) {
      result.0.has(Candidate { door: order.from, order }) == name.fits_mover_of(order)
        and result.1.has(Candidate { door: order.from, order }) == name.singles_out(order)
    }
  }

  found = Possible { ..possible, names: [name] }.candidates(directory)
  (found, found.filter(it => it.order is some(order) and name.singles_out(order)))
}

fn by_day(directory: Directory, possible: Possible) -> List<Possible> {
  claim is_partition(result, possible, :day)
  claim result.size >= 2 or makes_no_difference(directory, possible, :day)
  claim every answer in result { result.size == 1 or answer.size() < possible.size() }

  alike = grouped(possible.days, day => Possible { ..possible, days: [day] }.candidates(directory))

  // Likewise, an order that covers one day of a group covers them all.
  prove every order in directory.orders {
    every a in possible.days {
      every b in possible.days {
        if alike.size < 2 and possible.may_follow(order) and order.covers(a) { order.covers(b) }
      }
    }
  } by {
    prove alike[0].has(a) and alike[0].has(b)
    spec with_a = Possible { ..possible, days: [a] }
    spec with_b = Possible { ..possible, days: [b] }
    prove with_a.candidates(directory) == with_b.candidates(directory)
    prove with_a.may_follow(order)
    prove with_a.candidates(directory).has(Candidate { door: order.from, order })
    prove with_b.candidates(directory).has(Candidate { door: order.from, order })
  }

  alike.map(days => Possible { ..possible, days })
}
