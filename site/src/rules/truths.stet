// What it is for a letter to belong somewhere, and for the clerk to answer truly. The page never
// knows the truth about a letter, so only claims speak of it.
import time { Date }
import ./addressees { may_be_for }
import ./addresses { Directory, Door }
import ./candidates { Candidate, Possible, Search, may_be_meant }
import ./people { Person }
import ./questions { Question }
import ./readings { fits }
import ./scans { Field, Scan }

// The door and the person that the sender meant, and the name and the postmark that are under the
// smudges.
pub data Truth { door: Door, person: Person, name: Text, day: Date }

// The machine didn't misread anything, though the sender may have made one mistake.
pub spec fn Truth.agrees_with(self, directory: Directory, scan: Scan, search: Search) -> Bool {
  may_be_meant(directory, scan, search, @door)
    and fits(scan.name, @name)
    and may_be_for(directory, @door, @name, @person)
    and scan.may_be_dated(@day)
}

// Where the letter belongs, and the label that it should have.
pub spec fn Truth.delivery(self, directory: Directory) -> Candidate {
  Candidate { door: @door, order: directory.order_for(@door, @person, @day) }
}

pub spec fn Truth.is_among(self, directory: Directory, possible: Possible) -> Bool {
  possible.doors.has(@door) and possible.has_name(directory, @name) and possible.days.has(@day)
}

// What the clerk was asked about, and the answer that they chose.
pub data Answer { field: Field, chosen: Possible }

// An answer is judged only by the field that was asked about, since that's all the clerk looks at.
pub spec fn Answer.is_true(self, directory: Directory, truth: Truth) -> Bool {
  @allows_door(truth.door) and @allows_name(directory, truth.name) and @allows_day(truth.day)
}

pub spec fn Answer.allows_door(self, door: Door) -> Bool {
  match @field {
    :street => any other in @chosen.doors { other.street == door.street }
    :number => any other in @chosen.doors { other.number == door.number }
    :zone => any other in @chosen.doors { other.zone == door.zone }
    :name | :day => true
  }
}

pub spec fn Answer.allows_name(self, directory: Directory, name: Str) -> Bool {
  @field != :name or @chosen.has_name(directory, name)
}

pub spec fn Answer.allows_day(self, day: Date) -> Bool { @field != :day or @chosen.days.has(day) }

// An answer that has a door's street, number or zone has that door, since no other answer does.
pub proof fn keeps_the_door(question: Question, possible: Possible, position: Size, door: Door) {
  require question.divides(possible) and position < question.answers.size
  require not possible.names.is_empty() and not possible.days.is_empty()

  spec answer = Answer { field: question.field, chosen: question.answers[position] }
  claim if possible.doors.has(door) and answer.allows_door(door) { answer.chosen.doors.has(door) }
}

// The clerk always has a true answer to give.
pub proof fn some_answer_is_true(
  directory: Directory,
  question: Question,
  possible: Possible,
  truth: Truth,
) {
  require question.divides(possible) and truth.is_among(directory, possible)
  claim any chosen in question.answers {
    Answer { field: question.field, chosen }.is_true(directory, truth)
  }
}
