// Steps on the way to the promises in guarantees.stet. None of these is a promise by itself.
import ./addressees { is_only_for, may_be_for, singles_out_as_its_name_does }
import ./addresses { Directory }
import ./candidates { Possible, is_a_candidate }
import ./guarantees { is_for_a_namesake }
import ./inquiries { Inquiry, deliverable, is_deliverable }
import ./readings { is_smudged }
import ./scans { a_legible_postmark_has_one_day }
import ./truths { Answer, Truth, some_answer_is_true }

// No true answer rules out the truth, so the right place is still among the candidates.
pub proof fn the_truth_stays_possible(inquiry: Inquiry, truth: Truth) {
  require truth.agrees_with(inquiry.directory, inquiry.scan, inquiry.search)
  require every answer in inquiry.answers { answer.is_true(inquiry.directory, truth) }
  claim truth.is_among(inquiry.directory, inquiry.possible)
  claim if inquiry.possible.candidates(inquiry.directory) returns found {
    found.has(truth.delivery(inquiry.directory))
  }

  is_a_candidate(
    inquiry.directory, inquiry.possible, truth.door, truth.name, truth.person, truth.day,
  )
}

// What's possible is on the slip: under an answer, under an offer, or in the pick that has its
// door.
pub proof fn the_stage_has_the_truth(inquiry: Inquiry, truth: Truth) {
  require truth.is_among(inquiry.directory, inquiry.possible)
  require may_be_for(inquiry.directory, truth.door, truth.name, truth.person)

  spec right = truth.delivery(inquiry.directory)
  spec found = inquiry.possible.candidates(inquiry.directory)
  spec can_go = inquiry.possible.candidates(inquiry.directory) returns _
    and is_deliverable(inquiry.possible, right)
  claim if inquiry.stage is :asking(question) {
    any chosen in question.answers {
      Answer { field: question.field, chosen }.is_true(inquiry.directory, truth)
    }
  }

  claim if can_go and inquiry.stage is :offering(offers) {
    any offer in offers { offer.candidates.has(right) }
  }

  claim if can_go and inquiry.stage is :asking(_) | :offering(_) {
    inquiry.suggestions().has(right)
  }

  claim if can_go and inquiry.stage is :picked(pick) {
    every it in pick.candidates { it.door != truth.door or it == right }
  }

  is_a_candidate(
    inquiry.directory, inquiry.possible, truth.door, truth.name, truth.person, truth.day,
  )
  match inquiry.stage {
    :asking(question) => some_answer_is_true(inquiry.directory, question, inquiry.possible, truth)
    :offering(_) => if can_go { prove deliverable(inquiry.possible, found).has(right) }
    :picked(pick) => {
      the_door_decides(inquiry.directory, inquiry.possible, truth)
      prove every it in pick.candidates { found.has(it) and is_deliverable(inquiry.possible, it) }
    }
    else => {}
  }
}

// Of the candidates at the true door, the right one is the only one that can be picked.
proof fn the_door_decides(directory: Directory, possible: Possible, truth: Truth) {
  require truth.is_among(directory, possible)
  require may_be_for(directory, truth.door, truth.name, truth.person)

  spec right = truth.delivery(directory)
  claim if possible.candidates(directory) returns found {
    every pick in found {
      if pick.door == truth.door
          and is_deliverable(possible, pick)
          and is_deliverable(possible, right) {
        pick == right
      }
    }
  }
}

// A legible name or day is the only one that's possible.
pub proof fn what_is_legible_is_certain(inquiry: Inquiry, truth: Truth) {
  require truth.agrees_with(inquiry.directory, inquiry.scan, inquiry.search)
    and inquiry.scan.fits_day(truth.day)
  claim every it in inquiry.possible.names {
    if not is_smudged(inquiry.scan.name) { it.stands_for(inquiry.directory, truth.name) }
  }

  claim every day in inquiry.possible.days {
    if not is_smudged(inquiry.scan.day) { day == truth.day }
  }

  prove every day in inquiry.possible.days {
    if not is_smudged(inquiry.scan.day) { day == truth.day }
  } by {
    a_legible_postmark_has_one_day(inquiry.scan, day, truth.day)
  }
}

// Whatever stands for a name singles out just the movers that the name does.
pub proof fn a_name_singles_out_alike(inquiry: Inquiry, name: Str) {
  claim every order in inquiry.directory.orders {
    every it in inquiry.possible.names {
      if it.stands_for(inquiry.directory, name) {
        it.singles_out(order) == is_only_for(inquiry.directory, name, order)
      }
    }
  }

  prove every order in inquiry.directory.orders {
    every it in inquiry.possible.names {
      if it.stands_for(inquiry.directory, name) {
        it.singles_out(order) == is_only_for(inquiry.directory, name, order)
      }
    }
  } by {
    if it.stands_for(inquiry.directory, name) {
      singles_out_as_its_name_does(it, inquiry.directory, name, order)
    }
  }
}

// A name that was left out is never asked for, so it may still be any.
pub proof fn a_missing_name_stays_open(inquiry: Inquiry, name: Str) {
  claim if inquiry.scan.name.is_empty() { inquiry.possible.has_name(inquiry.directory, name) }
}

// So what's true of every possible name, or day, is true of one.
pub proof fn some_name_and_day_are_possible(inquiry: Inquiry) {
  claim inquiry.possible.names.has(inquiry.possible.names[0])
  claim inquiry.possible.days.has(inquiry.possible.days[0])
}

// If every possible name stands for this one, each candidate is for someone whom it may mean.
pub proof fn one_name_has_no_other_candidates(directory: Directory, possible: Possible, name: Str) {
  require every it in possible.names { it.stands_for(directory, name) }
  claim if possible.candidates(directory) returns found {
    every candidate in found { is_for_a_namesake(directory, name, possible.days, candidate) }
  }

  prove every addressee in possible.names {
    every it in addressee.residents { directory.lists(it) and it.person.goes_by(name) }
  }
}
