// What the page says to the clerk at each stage of a letter.
import ./phrases { door_list, either, month_name, number_list, period }
import ../rules/addressees { Addressee }
import ../rules/addresses { Door }
import ../rules/candidates { Candidate, Possible, are_listed, routes_of }
import ../rules/inquiries { Inquiry }
import ../rules/offers { Offer }
import ../rules/questions { Question }
import ../rules/readings { is_smudged }
import ../rules/scans { Field, Fit }

// One of the things that the clerk can press a key for, and the candidates that it would leave.
pub data Choice { label: Text, detail: Text = "", candidates: List<Candidate> }

pub data Prompt { title: Text, lines: List<Text>, choices: List<Choice> = [] }

pub fn prompt_for(inquiry: Inquiry) -> Prompt {
  // A key sends a position, so each choice has to show the answer or the offer at its own position.
  claim match inquiry.stage {
    :asking(question) => shows_answers(result.choices, inquiry, question)
    :offering(offers) => shows_offers(result.choices, offers)
    else => result.choices.is_empty()
  }

  claim every choice in result.choices { are_listed(inquiry.directory, choice.candidates) }

  prove every it in inquiry.possible.candidates(inquiry.directory) {
    inquiry.directory.has(it.door) and inquiry.directory.has(it.destination())
  }

  prove if inquiry.stage is :offering(offers) {
    every it in offers { are_listed(inquiry.directory, it.candidates) }
  }

  var prompt = match inquiry.stage {
    :asking(question) => ask(inquiry, question)
    :offering([]) => Prompt {
      title: "There's nowhere to deliver this",
      lines: [why_nowhere(inquiry)],
    }
    :offering(offers) => offer(inquiry, offers)
    :routed(route) => Prompt {
      title: if inquiry.replies.is_empty() {
        "Routed without asking: {route.title}"
      } else {
        "That settles it: {route.title}"
      },
      lines: explain_route(inquiry),
    }
    :picked(pick) | :thrown(pick) => Prompt {
      title: "Your choice: {pick.route.title}",
      lines: explain_route(inquiry),
    }
    :returned => Prompt { title: "Returned to sender", lines: ["It goes on the return pile."] }
  }

  prompt.lines.append(namesakes(inquiry))
  if inquiry.search == :wider {
    prompt.lines.push("The search was widened to every door within one mistake.")
  }

  prompt
}

spec fn shows_answers(choices: [Choice], inquiry: Inquiry, question: Question) -> Bool {
  choices.size == question.answers.size and every i, answer in question.answers {
    choices[i].candidates == answer.candidates(inquiry.directory) and every door in answer.doors {
      (question.field != :street or choices[i].label == door.street)
        and (question.field != :zone or choices[i].label == "Zone {door.zone}")
    }
  }
}

spec fn shows_offers(choices: [Choice], offers: [Offer]) -> Bool {
  choices.size == offers.size and every i, it in offers {
    choices[i].candidates == it.candidates
      and if it.candidates is [only] {
        choices[i].label == "{only.door.number} {only.door.street}"
      } else {
        choices[i].label == it.route.title
      }
  }
}

table question_title(field: Field) -> Str {
  :street => "Which street is it?"
  :number => "Which house number is it?"
  :zone   => "Which zone is it?"
  :name   => "Who is it for?"
  :day    => "Which day is on the postmark?"
}

fn ask(inquiry: Inquiry, question: Question) -> Prompt {
  proved require question.divides(inquiry.possible)
  claim shows_answers(result.choices, inquiry, question)
  claim every choice in result.choices { are_listed(inquiry.directory, choice.candidates) }

  prove every answer in question.answers {
    every door in answer.doors { inquiry.directory.has(door) }
  }

  found = inquiry.suggestions()
  effect = if question.worst_case(inquiry.directory) == 1 {
    "This one answer settles it."
  } else {
    "This narrows it down the most."
  }

  var lines: List<Text> = [
    "{count_addresses(found)} addresses are possible, on {routes_of(found).size} routes. {effect}",
  ]

  if is_contradiction(inquiry) {
    lines.push("No door fits the address as it's written, so go by what the sender meant.")
  } else if inquiry.search == :wider {
    lines.push("Go by what the sender meant.")
  }

  Prompt {
    title: question_title(question.field),
    lines,
    choices: question.answers.map(answer => {
      Choice {
        label: answer_label(question.field, answer),
        detail: answer_detail(question.field, answer),
        candidates: answer.candidates(inquiry.directory),
      }
    }),
  }
}

// A search is only widened when some door does fit, even if an answer has since ruled it out.
fn is_contradiction(inquiry: Inquiry) -> Bool {
  inquiry.search == :first
    and not inquiry.possible.doors.any(door => inquiry.scan.agrees_with(door))
}

fn count_addresses(found: [Candidate]) -> Int {
  Set.of(found.map(it => it.destination().address())).size
}

fn answer_label(field: Field, answer: Possible) -> Text {
  match field {
    :street => answer.doors[0].street
    :number => number_list(answer.doors.map(door => Int(door.number)))
    :zone => "Zone {answer.doors[0].zone}"
    :day => "{number_list(answer.days.map(date => Int(date.day)))} {month_name(answer.days[0])}"
    :name => if answer.names.any(name => name.residents.is_empty()) {
      "Someone else"
    } else {
      either(names_at(answer.doors, answer.names))
    }
  }
}

// A clerk who reads "Mr Tully" has to be kept from picking the one Mr Tully who has moved.
fn answer_detail(field: Field, answer: Possible) -> Text {
  if field == :name and answer.doors.any(door => fits_several(answer.names, door)) {
    "If the name doesn't say which"
  } else {
    ""
  }
}

fn fits_several(names: [Addressee], door: Door) -> Bool {
  names.all(name => names_at([door], [name]).size > 1)
}

// Names everyone whom the name fits, at each door where that's several people.
fn namesakes(inquiry: Inquiry) -> List<Text> {
  doors: List<Door> = match inquiry.stage {
    :picked(pick) | :thrown(pick) => Set.of(pick.candidates.map(it => it.door)).keys()
    :returned => []
    else => inquiry.possible.doors
  }

  names = inquiry.possible.names
  doors.filter(door => fits_several(names, door)).map(door => {
    "At {door.address()}, the name may mean {either(names_at([door], names))}."
  })
}

// The people at these doors whom any of the names fits.
fn names_at(doors: [Door], names: [Addressee]) -> List<Text> {
  there = names.flat_map(name => name.residents).filter(it => doors.has(it.door))
  Set.of(there.map(it => it.person.name())).keys()
}

fn offer(inquiry: Inquiry, offers: [Offer]) -> Prompt {
  claim shows_offers(result.choices, offers)

  var lines: List<Text> = [
    if is_contradiction(inquiry) {
      "No door fits the address as it's written. Each of these is one mistake away."
    } else {
      "There's nothing left to ask."
    },
  ]

  found = inquiry.possible.candidates(inquiry.directory)
  if found.any(it => it.order is some(order) and not inquiry.possible.is_sure_of(order)) {
    lines.push("It can't be forwarded unless the name and the date are certain.")
  }

  Prompt {
    title: if offers.size == 1 {
      "Deliver it here, or send it back?"
    } else {
      "Which did the sender mean?"
    },
    lines,
    choices: offers.map(it => choice_for(inquiry, it)),
  }
}

fn choice_for(inquiry: Inquiry, it: Offer) -> Choice {
  if it.candidates is [only] {
    Choice { label: only.door.address(), detail: offer_detail(inquiry, only), candidates: [only] }
  } else {
    Choice { label: it.route.title, detail: route_detail(it.candidates), candidates: it.candidates }
  }
}

// The clerk looks for the door that the sender meant, so a forwarded one is always spelled out.
fn route_detail(found: [Candidate]) -> Text {
  staying = found.filter(it => it.order is none).map(it => it.door)
  moving = found
    .filter_map(it => it.order)
    .map(order => "{order.from.address()}, forwarded to {order.to.address()}")
  (if staying.is_empty() { moving } else { [door_list(staying)] + moving }).join("; ")
}

fn offer_detail(inquiry: Inquiry, candidate: Candidate) -> Text {
  zone = "Zone {candidate.door.zone}"
  caveat = if mistake(inquiry.scan.fit(candidate.door)) is some(what) { ", if {what}" } else { "" }
  onward = if candidate.order is some(order) { ". Forwarded to {order.to.address()}" } else { "" }
  "{zone}{caveat}{onward}"
}

table mistake(fit: Fit?) -> Str? {
  some(:wrong_zone)     => "the zone is wrong"
  some(:wrong_street)   => "the street is miswritten"
  some(:swapped_digits) => "the digits are swapped"
  some(:one_off)        => "the number is one out"
  some(:hidden_zero)    => "the smudge hides a zero"
  else                  => none
}

fn why_nowhere(inquiry: Inquiry) -> Text {
  if not inquiry.possible.doors.is_empty() {
    return "The addressee has moved, but it isn't certain which order applies."
  }

  scan = inquiry.scan
  doors = inquiry.directory.doors().filter(door => scan.fits_street(door.street))
  first = doors.first() else return "The directory has no street that fits this address."
  if is_smudged(scan.street) or doors.any(door => scan.fits_number(door.number)) {
    return "No door in the directory is within one mistake of this address."
  }

  "{first.street} has only the numbers {number_list(doors.map(door => Int(door.number)))}."
}

fn explain_route(inquiry: Inquiry) -> List<Text> {
  candidate = inquiry.delivery() else return leave_to_carrier(inquiry)
  door = candidate.door
  caveat = if mistake(inquiry.scan.fit(door)) is some(what) { ", assuming that {what}" } else { "" }
  if candidate.order is some(order) {
    return [
      "It's forwarded from {door.address()} to {order.to.address()}{caveat}.",
      "{order.person.name()} has an order from {period(order)}.",
    ]
  }

  ["It goes to {door.address()}{caveat}."] + orders_passed_over(inquiry, door)
}

// The letter has no label, so the carrier is told of each order that may apply to it.
fn leave_to_carrier(inquiry: Inquiry) -> List<Text> {
  found = inquiry.suggestions()
  where_to = match count_addresses(found) {
    1 => "Either way, it goes to {found[0].destination().address()}."
    2 => "Both possible addresses are on this route, so its carrier can find the door."
    count => "All {count} possible addresses are on this route, so its carrier can find the door."
  }

  // An order that's in doubt is under no offer, but it may still apply to one that was picked.
  orders = inquiry.possible.candidates(inquiry.directory)
    .filter_map(candidate => candidate.order)
    .filter(order => found.any(it => it.door == order.from or it.route() == order.to.route))
  moves = orders.map(order => {
    "Mail for {order.person.name()} at {order.from.address()} ({period(order)}) must go on to {order.to.address()}."
  })

  [where_to] + moves
}

fn orders_passed_over(inquiry: Inquiry, door: Door) -> List<Text> {
  orders = inquiry.directory.orders.filter(order => order.from == door)
  if orders.is_empty() { return [] }
  whom = either(orders.map(order => "{order.person.name()} ({period(order)})"))
  ["Mail for this door is forwarded only for {whom}."]
}
