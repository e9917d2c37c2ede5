// What the rules come to for a real letter. Each of these is about any Inquiry that there can be,
// and any door, name and day that might be under the smudges.
import time { Date }
import ./addresses { Door }
import ./candidates { is_a_candidate, overlooks_nothing, possible_for }
import ./inquiries { Inquiry, Tray, is_deliverable }
import ./readings { fits }
import ./truths { Answer, Truth, some_answer_is_true }

// Whatever is under its smudges, a letter that's routed without asking is never in the wrong tray,
// and never has a forwarding label that's meant for another person or another day.
pub proof fn never_misroutes(inquiry: Inquiry, door: Door, person: Str, day: Date) {
  require inquiry.directory.has(door) and inquiry.scan.fits_exactly(door)
  require fits(inquiry.scan.name, person) and inquiry.scan.fits_day(day)
  require day.year == inquiry.scan.month.year and day.month == inquiry.scan.month.month

  // Every Inquiry began with this call, so it does return.
  spec was_opened = possible_for(inquiry.directory, inquiry.scan) returns _
  claim if was_opened and inquiry.replies.is_empty() and inquiry.tray() is some(tray) {
    match inquiry.directory.order_for(door, person, day) {
      some(order) => tray == :route(order.to.route)
      none => tray == :route(door.route)
    }
  }

  claim if was_opened and inquiry.replies.is_empty() and inquiry.delivery() is some(delivery) {
    delivery.door == door and delivery.order == inquiry.directory.order_for(door, person, day)
  }

  overlooks_nothing(inquiry.directory, inquiry.scan, door, person, day)
}

// True answers, one after another, lead to the right tray. The clerk may give up on any question on
// the way, and the sender may have made a mistake.
pub proof fn true_answers_lead_home(inquiry: Inquiry, truth: Truth) {
  require truth.agrees_with(inquiry.directory, inquiry.scan)
  require every answer in inquiry.answers { answer.is_true(inquiry.directory, truth) }

  spec right = truth.delivery(inquiry.directory)
  spec right_tray =
    Tray.route(if right.order is some(order) { order.to.route } else { truth.door.route })
  spec found = inquiry.possible.candidates(inquiry.directory)

  // Every stage was reached by this call, so it does return.
  spec was_reached = inquiry.possible.candidates(inquiry.directory) returns _

  // While there's a question, one of its answers is true.
  claim if inquiry.stage is :asking(question) {
    any chosen in question.answers {
      Answer { field: question.field, chosen }.is_true(inquiry.directory, truth)
    }
  }

  // If the page settles it, the tray is right. If it's down to one address, so is the label.
  claim if inquiry.stage is :routed(_) {
    inquiry.tray() == right_tray
      and inquiry.delivery() == if found.size == 1 { some(right) } else { none }
  }

  // If it comes to offers, the right tray is among them, and the right door leads to it.
  claim if was_reached
      and inquiry.stage is :offering(offers)
      and is_deliverable(inquiry.possible, right) {
    any offer in offers { Tray.route(offer.route()) == right_tray }
  }

  claim if was_reached
      and inquiry.stage is :picked(pick)
      and pick.door == truth.door
      and is_deliverable(inquiry.possible, right) {
    inquiry.tray() == right_tray and inquiry.delivery() == right
  }

  prove truth.is_among(inquiry.directory, inquiry.possible)
  is_a_candidate(inquiry.directory, inquiry.possible, truth.door, truth.person, truth.day)
  if inquiry.stage is :asking(question) {
    some_answer_is_true(inquiry.directory, question, inquiry.possible, truth)
  }
}
