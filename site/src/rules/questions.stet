// Chooses the one field that's most worth asking the clerk about.
import ./addresses { Directory, Door, HouseNumber }
import ./candidates { Possible, routes_of }
import ./groups { grouped }
import ./scans { Field }

// Each answer has a key of its own, from A to Q.
pub const max_answers = 17

// Each answer is what would still be possible if the clerk gave it.
pub data Question { field: Field, answers: List<Possible> }

// The most routes that any answer leaves in doubt. If it's one, the question settles the letter.
pub fn Question.worst_case(self, directory: Directory) -> Int {
  @answers.map(answer => routes_of(answer.candidates(directory)).size).max() else 0
}

// How many candidates would still need another question.
fn Question.unsettled(self, directory: Directory) -> Int {
  left = @answers.map(answer => answer.candidates(directory))
  left.filter(candidates => routes_of(candidates).size > 1).sum(candidates => candidates.size)
}

// This is none if no field tells the candidates apart.
pub fn best_question(directory: Directory, possible: Possible, fields: [Field]) -> Question? {
  claim if result is some(best) { fields.has(best.field) and best.divides(possible) }
  claim every field in fields {
    if question_about(directory, possible, field) is some(other) {
      result is some(best) and best.worst_case(directory) <= other.worst_case(directory)
    }
  }

  questions = fields.filter_map(field => question_about(directory, possible, field))
  questions.min_by(it => (it.worst_case(directory), it.unsettled(directory), it.answers.size))
}

// The answers bring in nothing new, and whatever the truth is, one of them is true.
pub spec fn Question.divides(self, possible: Possible) -> Bool {
  every answer in @answers { answer.is_within(possible) } and every door in possible.doors {
    every name in possible.names {
      every day in possible.days {
        any answer in @answers {
          answer.doors.has(door) and answer.names.has(name) and answer.days.has(day)
        }
      }
    }
  }
}

// This is none if the field would have only one answer, or more than there are keys for.
pub fn question_about(directory: Directory, possible: Possible, field: Field) -> Question? {
  claim if result is some(question) { question.field == field and question.divides(possible) }

  answers = match field {
    :street =>
      grouped(possible.doors, door => door.street).map(doors => Possible { ..possible, doors })
    :zone => by_zone(possible)
    :number => by_number(directory, possible)
    :name => by_name(directory, possible)
    :day => by_day(directory, possible)
  }

  if 2 <= answers.size <= max_answers { Question { field, answers } } else { none }
}

fn by_zone(possible: Possible) -> List<Possible> {
  in_order = possible.doors.sorted_by(door => door.zone)
  grouped(in_order, door => door.zone).map(doors => Possible { ..possible, doors })
}

// The clerk needn't tell apart two numbers that lead to the same routes.
fn by_number(directory: Directory, possible: Possible) -> List<Possible> {
  numbers = Set.of(possible.doors.map(door => door.number)).keys().sorted()
  alike =
    grouped(numbers, number => routes_of(with_numbers(possible, [number]).candidates(directory)))
  alike.map(group => with_numbers(possible, group))
}

fn with_numbers(possible: Possible, numbers: [HouseNumber]) -> Possible {
  Possible { ..possible, doors: possible.doors.filter(door => numbers.has(door.number)) }
}

// Nor need they tell apart two names, or two days, that the forwarding orders treat alike.
fn by_name(directory: Directory, possible: Possible) -> List<Possible> {
  alike =
    grouped(possible.names, name => Possible { ..possible, names: [name] }.candidates(directory))
  alike.map(names => Possible { ..possible, names })
}

fn by_day(directory: Directory, possible: Possible) -> List<Possible> {
  alike = grouped(possible.days, day => Possible { ..possible, days: [day] }.candidates(directory))
  alike.map(days => Possible { ..possible, days })
}
