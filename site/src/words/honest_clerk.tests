// The proofs suppose that the clerk's answers are true, but a clerk sees only the words on the
// slip. This one reads those, and the envelope, and knows nothing of what an answer holds.
import time { Date }
import ./prompts { prompt_for }
import ../mail/letters { Letter }
import ../mail/shifts { Case }
import ../rules/addresses { Door, Order, Resident, Route }
import ../rules/helpers { is_theirs, shortened, untitled }
import ../rules/inquiries { Reply, Tray }
import ../rules/scans { Field }
import ../town/town

type Who = mover | mover_in_capitals | next_mover | relative | stranger
type When = eve | first_day | last_day | morrow | in_june(u8)

// Each bit smears one character of its field.
type Smears { name: u16, number: u8, street: u16, zone: u8, day: u8 }

// Most letters are for an old address, and near an end of its order, where mistakes would show.
type Mail { order: u8, other_door: u16?, who: Who, when: When, smears: Smears }

type Posted { door: Door, person: Text, day: Date }

fn posted(mail: Mail) -> Posted {
  orders = town.directory.orders
  order = orders[mail.order % orders.size]
  day = match mail.when {
    :eve => order.first_day.plus_days(-1)
    :first_day => order.first_day
    :last_day => order.last_day
    :morrow => order.last_day.plus_days(1)
    :in_june(n) => town.date(6, 1 + n % 30)
  }

  Posted {
    door: if mail.other_door is some(n) { town.doors[n % town.doors.size] } else { order.from },
    person: match mail.who {
      :mover => untitled(order.person)
      :mover_in_capitals => untitled(order.person).upper_ascii()
      :next_mover => untitled(orders[(Int(mail.order) + 1) % orders.size].person)
      :relative => "Z{untitled(order.person)[1..]}"
      :stranger => "Pat Doe"
    },
    day: if day is some(date) and date.year == town.year { date } else { order.last_day },
  }
}

fn smeared(text: Str, mask: Int) -> Text {
  var ink = ""
  for i, char in text.chars.list() {
    ink.add(if (mask >> i) % 2 == 1 { "[{char}]" } else { "{char}" })
  }

  ink
}

fn envelope(it: Posted, smears: Smears) -> Letter {
  Letter {
    name: smeared(it.person, smears.name),
    number: smeared("{it.door.number}", smears.number),
    street: smeared(it.door.street, smears.street),
    zone: smeared("{it.door.zone}", smears.zone),
    day: smeared(Int(it.day.day).zero_pad(2), smears.day),
    month: it.day.month,
  }
}

// From here to `order_in_force` are the rules of forwarding, with none of the page's code.
fn people_called(name: Str) -> List<Resident> {
  movers = town.directory.orders.map(order => Resident { person: order.person, door: order.from })
  (movers + town.directory.stayers).filter(resident => is_theirs(name, resident.person))
}

// The order, or the lack of one, for each person whom the letter may be for.
fn orders_in_doubt(it: Posted) -> List<Order?> {
  there = people_called(it.person).filter(resident => resident.door == it.door)
  if there.is_empty() { return [none] }
  there.map(resident => {
    town.directory.orders.first_where(order => {
      order.from == it.door
        and order.person == resident.person
        and order.first_day.day_number() <= it.day.day_number() <= order.last_day.day_number()
    })
  })
}

fn order_in_force(it: Posted) -> Order? {
  if orders_in_doubt(it) is [only] { only } else { none }
}

// Whether a list such as "1–17, 19–31 odd or 40" has this number.
fn lists(label: Str, number: Int) -> Bool {
  label.replace(" or ", ", ").split_text(", ").any(part => {
    (from, to) = part.cut(' ').0.cut_text("–")
    first = from.to_int() else panic("a run has no start")
    last = (to else from).to_int() else panic("a run has no end")
    step = if part.contains("odd") or part.contains("even") { 2 } else { 1 }
    first <= number <= last and (number - first) % step == 0
  })
}

fn true_labels(title: Str, labels: [Text], it: Posted) -> List<Text> {
  found = labels.filter(label => match title {
    "Which street is it?" => label == it.door.street
    "Which house number is it?" => lists(label, it.door.number)
    "Which zone is it?" => label == "Zone {it.door.zone}"
    "Which day is on the postmark?" => lists(label, it.day.day)
    "Who is it for?" => label == people_called(it.person).map(one => one.person.name()).join(" or ")
    else => panic("that isn't a question")
  })

  if found.is_empty() { labels.filter(label => label == "Someone else") } else { found }
}

// The clerk answers every question, except that they can't make out the `hopeless` fields.
fn sorted(it: Posted, letter: Letter, hopeless: [Field], looks_wider: Bool = false) -> Case {
  var replies: List<Reply> = if looks_wider { [:look_wider] } else { [] }
  var case = Case(letter, replies: replies)
  while case.inquiry.stage is :asking(question) {
    prompt = prompt_for(case.inquiry)
    labels = prompt.choices.map(choice => choice.label)
    [label] = true_labels(prompt.title, labels, it) else panic("there isn't just one true answer")
    position = labels.find(label) else panic("it was among them")
    replies.push(if hopeless.has(question.field) { :cannot_read } else { :choose(position) })
    case = Case(letter, replies: replies)
  }

  case
}

test "reading out the envelope is enough to reach the right tray, with no offers" (mail: Mail) {
  it = posted(mail)
  inquiry = sorted(it, envelope(it, mail.smears), []).inquiry
  expect inquiry.tray() == Tray.route((order_in_force(it)?.to else it.door).route)
  expect inquiry.delivery() is none or inquiry.delivery()?.order == order_in_force(it)
}

test "a letter that should be forwarded is never routed without a word of its new address" (
  mail: Mail,
  written_zone: u8?,
  hopeless: List<Field>,
) {
  it = posted(mail)
  order = order_in_force(it) else return
  zone = if written_zone is some(n) { 1 + n % 4 } else { it.door.zone }
  letter = Letter { ..envelope(it, mail.smears), zone: smeared("{zone}", mail.smears.zone) }

  // A wrong zone may happen to fit another door, and then the true one isn't looked for.
  if not Case(letter).inquiry.possible.doors.has(it.door) { return }
  inquiry = sorted(it, letter, hopeless).inquiry
  if inquiry.stage is :routed(_) {
    expect prompt_for(inquiry).lines.any(line => line.contains(" to {order.to.address()}"))
  }
}

test "one offer has the sender's door, and picking it names no other, and hides no order" (
  mail: Mail,
  hopeless: List<Field>,
  looks_wider: Bool,
) {
  it = posted(mail)
  letter = envelope(it, mail.smears)
  var inquiry = sorted(it, letter, hopeless + [:street, :number], looks_wider: looks_wider).inquiry
  if inquiry.stage is not :offering(_) { return }
  choices = prompt_for(inquiry).choices
  having = choices.filter(choice => choice.candidates.any(other => other.door == it.door))
  expect having.size == 1
  inquiry.reply(:choose(choices.find(having[0]) else panic("it was among them")))
  expect inquiry.delivery() is none or inquiry.delivery()?.door == it.door
  if order_in_force(it) is some(order) {
    expect prompt_for(inquiry).lines.any(line => line.contains(untitled(order.person)))
  }
}

test "whatever the clerk can't read, and then picks, no label is for another person or day" (
  mail: Mail,
  hopeless: List<Field>,
  looks_wider: Bool,
) {
  it = posted(mail)
  case = sorted(it, envelope(it, mail.smears), hopeless, looks_wider: looks_wider)
  for position in 0..6 {
    var inquiry = copy case.inquiry
    inquiry.reply(:choose(position))
    if inquiry.delivery()?.order is some(order) {
      expect order_in_force(Posted { ..it, door: order.from }) == order
    }
  }
}

test "at any stage, a tray key gives its own tray, and no label for another person or day" (
  mail: Mail,
  hopeless: List<Field>,
  looks_wider: Bool,
) {
  it = posted(mail)
  letter = envelope(it, mail.smears)
  home = order_in_force(it)?.to else it.door
  replies = sorted(it, letter, hopeless, looks_wider: looks_wider).inquiry.replies
  for count in 0..=replies.size {
    before = Case(letter, replies: replies[..count]).inquiry
    for route in Route.all {
      var inquiry = copy before
      inquiry.reply(:throw(route))
      if inquiry == before {
        // Only a letter that has to be forwarded may need an answer first.
        expect before.tray() is not none or route != home.route or home != it.door
        continue
      }

      expect before.tray() is none and inquiry.tray() == Tray.route(route)
      if inquiry.delivery()?.order is some(order) {
        expect order_in_force(Posted { ..it, door: order.from }) == order
      }

      if route == home.route and (before.stage is :asking(_) or home == it.door) {
        expect inquiry.suggestions().any(candidate => candidate.destination() == home)
      }
    }
  }
}

test "every order begins and ends on its own days, when the name and the day are smeared" {
  smears = Smears { name: 0xffff, number: 0, street: 0, zone: 0, day: 3 }
  order = u8(each(0..town.directory.orders.size))
  for who in Who.all {
    for when in [When.eve, :first_day, :last_day, :morrow] {
      it = posted(Mail { order, other_door: none, who, when, smears })
      inquiry = sorted(it, envelope(it, smears), []).inquiry
      expect inquiry.tray() == Tray.route((order_in_force(it)?.to else it.door).route)

      // A move within one route isn't asked about, so then it's left to the carrier.
      is_local = order_in_force(it)?.to.route == it.door.route
      expect inquiry.delivery()?.order == if is_local { none } else { order_in_force(it) }
    }
  }
}

// Names for a door that someone has left, made of right and wrong parts.
fn names_at(door: Door) -> List<Text> {
  there = town.directory.residents().filter(it => it.door == door).map(it => it.person)
  firsts = there.flat_map(it => [it.first_name, "{it.first_name[..1]}", "{it.first_name[..1]}."])
  titles: List<Text> = ["", "Mr", "Mr.", "Mrs", "Mrs.", "Miss", "Dr"]
  titles.flat_map(title => {
    (firsts + ["", "Z."]).map(
      first => "{title} {first} {there[0].surname}".words().list().join(" ")
    )
  })
}

// The letter is routed if all whom it may be for share a route. Otherwise it can only stay or go
// back.
fn expect_right_end(it: Posted, letter: Letter) {
  inquiry = sorted(it, letter, []).inquiry
  orders = orders_in_doubt(it)
  if Set.of(orders.map(order => (order?.to else it.door).route)).keys() is [route] {
    expect inquiry.tray() == Tray.route(route)
    expect inquiry.delivery() is none or inquiry.delivery()?.order == order_in_force(it)
  } else {
    expect inquiry.stage is :offering(_)
    expect inquiry.suggestions().filter(one => one.door == it.door).map(one => one.order)
      == orders.filter(order => order is none)
    lines = prompt_for(inquiry).lines.join(" ")
    expect people_called(it.person).all(one => lines.contains(one.person.name()))
  }
}

test "every name at an old address ends as the rules say, legible or smeared all over" {
  order = each(0..town.directory.orders.size)
  mask = each(0, 0xffff)
  smears = Smears { name: u16(mask), number: 0, street: 0, zone: 0, day: 0 }
  for when in [When.eve, :first_day, :last_day] {
    mail = posted(Mail { order: u8(order), other_door: none, who: :mover, when, smears })
    for person in names_at(mail.door) {
      it = Posted { ..mail, person }
      expect_right_end(it, envelope(it, smears))
    }
  }
}

test "true answers about a short name and a short street lead where the clean envelope would" (
  mail: Mail,
  name: u8,
  has_stop: Bool,
) {
  names = names_at(posted(Mail { ..mail, other_door: none }).door)
  it = Posted { ..posted(mail), person: names[name % names.size] }
  street = shortened(it.door.street, has_stop: has_stop)
  expect_right_end(it, Letter {
    ..envelope(it, mail.smears),
    street: smeared(street, mail.smears.street),
  })
}
