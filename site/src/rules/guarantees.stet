// What the page promises of a real letter. Each promise is about any Inquiry that there can be, and
// any door, name and day that might be under the smudges. Read its `require` and `claim` lines.
// What follows them only cites lemmas.stet, and the two terms that the promises use are at the end.
import time { Date }
import ./addressees { is_only_for }
import ./addresses { Directory, Door, Resident }
import ./candidates { Candidate, may_be_meant }
import ./inquiries { Inquiry, Tray, is_deliverable }
import ./lemmas
import ./questions { answers_about, max_answers }
import ./readings { fits, is_smudged }
import ./scans { Field }
import ./truths { Answer, Truth }

// True answers, one after another, lead to the right tray. The clerk may give up on any question on
// the way, and the sender may have made a mistake.
pub proof fn true_answers_lead_home(inquiry: Inquiry, truth: Truth) {
  require truth.agrees_with(inquiry.directory, inquiry.scan, inquiry.search)
  require every answer in inquiry.answers { answer.is_true(inquiry.directory, truth) }

  spec right = truth.delivery(inquiry.directory)
  spec right_tray =
    Tray.route(if right.order is some(order) { order.to.route } else { truth.door.route })
  spec found = inquiry.possible.candidates(inquiry.directory)

  // Every stage was reached by this call, so it does return.
  spec was_reached = inquiry.possible.candidates(inquiry.directory) returns _

  // The right place is never overlooked or ruled out.
  claim if was_reached { found.has(right) }

  // While there's a question, one of its answers is true.
  claim if inquiry.stage is :asking(question) {
    any chosen in question.answers {
      Answer { field: question.field, chosen }.is_true(inquiry.directory, truth)
    }
  }

  // If the page settles it, the tray is right. If it's down to one address, so is the label.
  claim if inquiry.stage is :routed(_) {
    inquiry.tray() == right_tray
      and inquiry.delivery() == if found.size == 1 { some(right) } else { none }
  }

  // If it comes to offers, the right place is under one of them, and that one has the right tray.
  claim if was_reached
      and inquiry.stage is :offering(offers)
      and is_deliverable(inquiry.possible, right) {
    any offer in offers {
      offer.candidates.has(right) and Tray.route(offer.route) == right_tray
    }
  }

  // Picking the offer with the right door gives the right tray, and names no other door.
  claim if was_reached
      and inquiry.stage is :picked(pick)
      and any it in pick.candidates { it.door == truth.door }
      and is_deliverable(inquiry.possible, right) {
    inquiry.tray() == right_tray
      and inquiry.delivery() == if pick.candidates.size == 1 { some(right) } else { none }
  }

  lemmas.the_truth_stays_possible(inquiry, truth)
  lemmas.the_stage_has_the_truth(inquiry, truth)
}

// After any true answers, the right tray's key works, and it never names the wrong door or gives
// the wrong label. As with offers, the exception is a letter whose forwarding is still in doubt.
pub proof fn the_right_key_leads_home(inquiry: Inquiry, truth: Truth) {
  require truth.agrees_with(inquiry.directory, inquiry.scan, inquiry.search)
  require every answer in inquiry.answers { answer.is_true(inquiry.directory, truth) }
  require is_deliverable(inquiry.possible, truth.delivery(inquiry.directory))

  spec right = truth.delivery(inquiry.directory)
  spec was_reached = inquiry.possible.candidates(inquiry.directory) returns _
  claim if was_reached and inquiry.stage is :asking(_) | :offering(_) {
    inquiry.open_routes().has(right.route())
  }

  claim if was_reached and inquiry.stage is :thrown(pick) and pick.route == right.route() {
    inquiry.suggestions().has(right)
      and inquiry.delivery() == if pick.candidates.size == 1 { some(right) } else { none }
  }

  lemmas.the_truth_stays_possible(inquiry, truth)
  lemmas.the_stage_has_the_truth(inquiry, truth)
}

// So the one way for true answers to miss is a letter that should be forwarded and can't be. That
// takes a name that fits several people, or a name or a day that the clerk had no chance to give.
pub proof fn forwarding_is_within_reach(inquiry: Inquiry, truth: Truth) {
  require truth.agrees_with(inquiry.directory, inquiry.scan, inquiry.search)
    and inquiry.scan.fits_day(truth.day)
  require every answer in inquiry.answers { answer.is_true(inquiry.directory, truth) }
  claim if inquiry.stage is :offering(_) | :picked(_)
      and can_be_learned(inquiry, :name)
      and can_be_learned(inquiry, :day)
      and truth.delivery(inquiry.directory).order is some(order)
      and is_only_for(inquiry.directory, truth.name, order) {
    is_deliverable(inquiry.possible, truth.delivery(inquiry.directory))
  }

  lemmas.the_truth_stays_possible(inquiry, truth)
  lemmas.what_is_legible_is_certain(inquiry, truth)
  lemmas.a_name_singles_out_alike(inquiry, truth.name)
}

// A door that's within one mistake of the reading is never out of reach. Either it's been looked
// for already, or the clerk can look wider, and then no earlier answer is held against it.
pub proof fn a_mistake_is_within_reach(inquiry: Inquiry, door: Door) {
  require inquiry.directory.has(door) and inquiry.scan.fit(door) is not none
  claim may_be_meant(inquiry.directory, inquiry.scan, :wider, door)
  claim may_be_meant(inquiry.directory, inquiry.scan, inquiry.search, door)
    or inquiry.can_look_wider()
    or inquiry.stage is :returned
}

// Not even false answers can get a letter a label that its legible parts contradict. So if its name
// and postmark are clear, the name fits the mover alone, and the day is one of the order's.
pub proof fn label_fits_the_envelope(inquiry: Inquiry) {
  claim if inquiry.delivery() is some(delivery) and delivery.order is some(order) {
    may_be_meant(inquiry.directory, inquiry.scan, inquiry.search, order.from)
      and any name: Text {
        fits(inquiry.scan.name, name) and is_only_for(inquiry.directory, name, order)
      }
      and any day: Date {
        inquiry.scan.may_be_dated(day) and order.first_day <= day <= order.last_day
      }
  }

  lemmas.some_name_and_day_are_possible(inquiry)
}

// Nobody is sent mail whose name isn't theirs or fits someone else at their door too, or mail from
// outside their order's dates, unless the clerk gave a false name or day. It doesn't matter what
// else they answered or picked, or whether the address was any door's.
pub proof fn forwards_only_to_the_named(inquiry: Inquiry, name: Str, day: Date) {
  require fits(inquiry.scan.name, name) and inquiry.scan.may_be_dated(day)
  require every answer in inquiry.answers {
    answer.allows_name(inquiry.directory, name) and answer.allows_day(day)
  }

  claim if inquiry.delivery() is some(delivery) and delivery.order is some(order) {
    is_only_for(inquiry.directory, name, order) and order.first_day <= day <= order.last_day
  }
}

// No reply can make up for a name or a day that isn't on the envelope. Such a letter is forwarded
// only if it would be for any name, or for any day of its month.
pub proof fn forwards_on_no_guess(inquiry: Inquiry, name: Str, day: Date) {
  claim if inquiry.delivery() is some(delivery) and delivery.order is some(order) {
    (if inquiry.scan.name.is_empty() { is_only_for(inquiry.directory, name, order) })
      and if inquiry.scan.day.is_empty() and inquiry.scan.is_in_month(day) {
        order.first_day <= day <= order.last_day
      }
  }

  lemmas.a_missing_name_stays_open(inquiry, name)

  // So the order had to suit this name too.
  lemmas.a_name_singles_out_alike(inquiry, name)
}

// Whatever the clerk presses, a legible name isn't asked about, and has no candidate but where
// someone whom it may be for would get it. If it fits several people at a door, it gets no label
// from there.
pub proof fn a_legible_name_speaks_for_itself(inquiry: Inquiry) {
  require not is_smudged(inquiry.scan.name)

  spec name = inquiry.scan.name
  claim if inquiry.stage is :asking(question) { question.field != :name }
  claim if inquiry.delivery() is some(delivery) and delivery.order is some(order) {
    is_only_for(inquiry.directory, name, order)
  }

  claim every candidate in inquiry.suggestions() {
    is_for_a_namesake(inquiry.directory, name, inquiry.possible.days, candidate)
  }

  lemmas.some_name_and_day_are_possible(inquiry)
  lemmas.one_name_has_no_other_candidates(inquiry.directory, inquiry.possible, name)
}

// The clerk has had the chance to give this field.
spec fn can_be_learned(inquiry: Inquiry, field: Field) -> Bool {
  not inquiry.scan.reading(field).is_empty()
    and not inquiry.unreadable.has(field)
    and answers_about(inquiry.directory, inquiry.possible, field).size <= max_answers
}

// The candidate follows the order of someone whom the name fits. Or it stays, because the name fits
// nobody at its door, or someone there who has no order on one of these days.
pub spec fn is_for_a_namesake(
  directory: Directory,
  name: Str,
  days: [Date],
  candidate: Candidate,
) -> Bool {
  opaque

  if candidate.order is some(order) { return order.person.goes_by(name) }
  every it: Resident { not is_namesake_at(directory, name, candidate.door, it) }
    or any it: Resident {
      is_namesake_at(directory, name, candidate.door, it) and any day in days {
        every order in directory.orders {
          not (order.from == it.door
            and order.person == it.person
            and order.first_day <= day <= order.last_day)
        }
      }
    }
}

spec fn is_namesake_at(directory: Directory, name: Str, door: Door, it: Resident) -> Bool {
  directory.lists(it) and it.door == door and it.person.goes_by(name)
}
