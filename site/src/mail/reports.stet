// What the carriers found when they took the trays out.
import ./letters { Letter }
import ./shifts { Case }

pub table Outcome | title: Str {
  right           | "Right"
  astray          | "Wrong tray"
  sent_back       | "Returned needlessly"
  unchecked       | "Your own letter"
}

pub fn outcome_of(case: Case) -> Outcome {
  match (case.letter.home, case.inquiry.tray()) {
    (:unknown, _) | (_, none) => :unchecked
    (:door(door), some(:route(route))) => if door.route == route { :right } else { :astray }
    (:door(_), some(:returns)) => :sent_back
    (:nowhere, some(:returns)) => :right
    (:nowhere, some(:route(_))) => :astray
  }
}

// Nobody else knows where a clerk's own letter belongs, so it isn't among those that are `checked`.
pub data Tally { checked: Int, right: Int, unasked: Int, forwarded: Int, replies: Int }

pub fn tally(cases: [Case]) -> Tally {
  claim 0 <= result.right <= result.checked <= cases.size

  checked = cases.map(case => outcome_of(case)).filter(outcome => outcome != :unchecked)
  Tally {
    checked: checked.size,
    right: checked.count(outcome => outcome == :right),
    unasked: cases.count(case => case.inquiry.replies.is_empty()),
    forwarded: cases.count(case => case.inquiry.delivery()?.order is not none),
    replies: cases.sum(case => case.inquiry.replies.size),
  }
}

test "a letter that belongs nowhere has gone astray if it's in a route's tray" {
  letter = Letter {
    name: "Kit",
    number: "33",
    street: "Mill Lane",
    zone: "1",
    day: "1",
    home: :nowhere,
  }

  expect outcome_of(Case(letter)) == :astray
}
