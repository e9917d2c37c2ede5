import ../drawing/pins { highlights_for }
import ../rules/addresses { Route }
import ../rules/helpers { after, blotted, scan, stages_from, untitled }
import ../rules/inquiries { Reply }
import ../rules/scans { Scan }
import ../town/town

fn prompt_after(reading: Scan, replies: [Reply]) -> Prompt { prompt_for(after(reading, replies)) }

test "a question that may not be the last doesn't promise to be" {
  prompt = prompt_after(scan("26", "?ill Lane", "", name: "Hugh M???h"), [])
  expect prompt.lines == ["3 addresses are possible, on 3 routes. This narrows it down the most."]
}

test "a question says so if the envelope has a mistake, since reading it out may not answer it" {
  // Under the smudge is 21, which is 21 Mill Lane or 12 Mill Road.
  expect prompt_after(scan("2?", "Mill Road", ""), []).lines.last()
    == "No door fits the address as it's written, so go by what the sender meant."
}

test "whenever the clerk has a choice, they're told whether any door fits the envelope" (
  pick: u16,
  number: u8,
  masks: (u8, u16),
  gives_up: Bool,
) {
  door = town.doors[pick % town.doors.size]
  reading = scan(blotted("{number % 40}", masks.0), blotted(door.street, masks.1), "{door.zone}")
  prompt = prompt_after(reading, if gives_up { [:cannot_read] } else { [] })
  if prompt.choices.is_empty() { return }
  expect prompt.lines.any(line => line.starts_with("No door fits"))
    == not town.doors.any(other => reading.agrees_with(other))
}

test "every slip after a wider search says so, and none says that no door fits" (
  pick: u16,
  masks: (u8, u16, u8),
) {
  door = town.doors[pick % town.doors.size]
  reading = scan(
    blotted("{door.number}", masks.0),
    blotted(door.street, masks.1),
    blotted("{door.zone}", masks.2),
  )

  var widened = after(reading, [])
  if not widened.can_look_wider() { return }
  expect not prompt_for(widened).lines.any(line => line.contains("widened"))
  widened.reply(:look_wider)
  for inquiry in stages_from(widened) {
    lines = prompt_for(inquiry).lines
    expect lines.any(line => line.contains("widened"))
    expect not lines.any(line => line.contains("No door"))
  }
}

test "a door that a letter may be either written or forwarded to is counted once" {
  // The street has 32 doors, and Leo Varga's mail goes from one of them to another.
  expect prompt_after(scan("", "Market Street", "", name: "Leo Varga"), []).lines == [
    "All 31 possible addresses are on this route, so its carrier can find the door.",
    "Mail for Mr Leo Varga at 6 Market Street (1 February to 31 July) must go on to 27 Market Street.",
  ]
}

test "two candidates that lead to one door are given as that door" {
  // This is 40 High Street, or 10 Bell Street, whose mail for her is forwarded there.
  reading = scan("?0", "Be?? Street", "2", name: "Nora Finch", day: "16")
  expect prompt_after(reading, [:choose(0)]).lines[0] == "Either way, it goes to 40 High Street."
}

test "a letter that's routed with no label says which order may still apply" {
  expect prompt_after(scan("6", "Market Street", "3", name: "??? Varga"), []).lines.last()
    == "Mail for Mr Leo Varga at 6 Market Street (1 February to 31 July) must go on to 27 Market Street."

  // This is in Lark's tray either way, but Quay Side isn't on Lark's route.
  prompt = prompt_after(scan("21", "???y ??de", "2", name: "Tom Ashby", day: "10"), [])
  expect prompt.title == "Routed without asking: Lark"
  expect prompt.lines.last()
    == "Mail for Mr Tom Ashby at 21 Quay Side (1 March to 14 June) must go on to 12 Hill Lane."
}

test "the numbers of a whole street are given as runs" {
  labels = prompt_after(scan("", "High Street", ""), []).choices.map(choice => choice.label)
  expect labels == ["1–17 or 19–31 odd", "18–48 even", "33–63 odd or 50–64 even"]
}

test "each offer says which mistake it assumes" {
  details = prompt_after(scan("12", "Church Street", "3"), []).choices.map(choice => choice.detail)
  expect details == [
    "Zone 1, if the zone is wrong",
    "Zone 3, if the digits are swapped",
    "Zone 3, if the number is one out",
  ]
}

test "a door that needs a zero under the smudge is offered last, and says so" {
  choices = prompt_after(scan("?7", "Church Street", ""), [:cannot_read]).choices
  expect choices.map(choice => "{choice.label}: {choice.detail}")
    == ["17 Church Street: Zone 3", "7 Church Street: Zone 1, if the smudge hides a zero"]
}

test "an offer says where it would be forwarded" {
  prompt = prompt_after(scan("7", "Pear Row", "3", name: "Ida Pell"), [])
  expect prompt.choices.map(choice => choice.detail) == [
    "Zone 1, if the zone is wrong. Forwarded to 9 Rope Walk",
    "Zone 3, if the street is miswritten",
  ]
}

test "the clerk who means 7 Peat Row isn't made to pick another door" {
  reading = scan("?", "Pea? Row", "")
  offered = prompt_after(reading, [:cannot_read, :cannot_read]).choices[1].candidates
  expect offered.has(Candidate { door: town.door(7, "Peat Row") })
  expect prompt_after(reading, [:cannot_read, :cannot_read, :choose(1)]).lines
    == ["All 9 possible addresses are on this route, so its carrier can find the door."]
}

fn shown(prompt: Prompt) -> List<Text> { prompt.choices.map(it => "{it.label}: {it.detail}") }

// The clerk can't tell anything that they're asked, and then gives these replies.
fn prompt_after_giving_up(reading: Scan, replies: [Reply]) -> Prompt {
  prompt_after(reading, List.filled(Field.all.size, Reply.cannot_read) + replies)
}

test "a route's choice counts its doors if they won't fit" {
  expect shown(prompt_after_giving_up(scan("1", "", ""), [])) == [
    "Wren: 4 doors in 4 streets",
    "Lark: 4 doors in 4 streets",
    "1 Market Street: Zone 3",
    "Heron: 5 doors in 5 streets",
    "Gull: 1 Beacon Road; 1 Rope Walk; 1 Well Street",
  ]
}

test "a route's choice names a door that's forwarded to it, and leaves the order to the carrier" {
  reading = scan("7", "", "", name: "Ida Pell")
  expect shown(prompt_after_giving_up(reading, [])).last()
    == "Gull: 7 Beacon Road; 7 Rope Walk; 7 Well Street; 7 Pear Row, forwarded to 9 Rope Walk"
  expect prompt_after_giving_up(reading, [:choose(4)]).lines == [
    "All 4 possible addresses are on this route, so its carrier can find the door.",
    "Mail for Mrs Ida Pell at 7 Pear Row (1 May to 31 August) must go on to 9 Rope Walk.",
  ]
}

test "an order that's in doubt isn't offered, but is named to the carriers at both of its ends" {
  reading = scan("7", "", "", name: "??? Pell")
  expect not shown(prompt_after_giving_up(reading, [])).any(it => it.contains("forwarded"))
  is_told = List.filled_by(Route.all.size, i => {
    prompt_after_giving_up(reading, [:choose(i)]).lines.last()
      == "Mail for Mrs Ida Pell at 7 Pear Row (1 May to 31 August) must go on to 9 Rope Walk."
  })

  expect is_told == [true, false, false, false, true]
}

test "the clerk is told why forwarding isn't on offer" {
  prompt = prompt_after(scan("7", "Pear Row", "1", name: "I?? Pell"), [:cannot_read])
  expect prompt.title == "Deliver it here, or send it back?"
  expect prompt.lines[1] == "It can't be forwarded unless the name and the date are certain."
}

test "a letter with nowhere to go says why" {
  expect prompt_after(scan("88", "Mill Lane", ""), []).lines
    == ["Mill Lane has only the numbers 1–32."]
  expect prompt_after(scan("088", "Mill Lane", "", name: "I?? Pell", day: "??"), []).lines
    == ["Mill Lane has only the numbers 1–32."]
  expect prompt_after(scan("No. 88", "Mill Ln.", ""), []).lines
    == ["Mill Lane has only the numbers 1–32."]
  expect prompt_after(scan("88", "Mill L?", ""), []).lines
    == ["No door in the directory is within one mistake of this address."]
  expect prompt_after(scan("1", "Abbey Road", ""), []).lines
    == ["The directory has no street that fits this address."]
}

test "at every stage of a mover's letter, choices differ, each has a pin, and a lone door is named" {
  order = town.directory.orders[each(0..town.directory.orders.size)]
  day = each("16", "1?")
  for (number_mask, street_mask) in [(0, 0), (1, 0), (1, 12), (3, 15), (0, 0xffff)] {
    for zone in ["", "?", "1", "2", "3", "4"] {
      number = blotted("{order.from.number}", number_mask)
      street = blotted(order.from.street, street_mask)
      reading = scan(number, street, zone, name: untitled(order.person), day: day)
      for inquiry in stages_from(after(reading, [])) {
        (prompt, shown) = (prompt_for(inquiry), highlights_for(inquiry))
        expect Set.of(prompt.choices.map(choice => choice.label)).size == prompt.choices.size
        if inquiry.tray() is none {
          expect shown.pins.sum(pin => pin.label.size) == prompt.choices.size
        } else if Set.of(shown.doors).keys() is [door] {
          expect prompt.lines[0].contains(" to {door.address()}")
        }
      }
    }
  }
}

test "namesakes are named only while the letter may be for their door" {
  reading = scan("7", "Pear Row", "3", name: "I. Pell")
  runs: List<List<Reply>> = [[], [:choose(0)], [:choose(1)]]
  is_named = runs.map(replies => {
    prompt_after(reading, replies).lines.any(line => line.contains("Mr Ivo Pell"))
  })

  expect is_named == [true, true, false]
  expect prompt_after(scan("9", "Pear Row", "1", name: "I. Pell"), []).lines
    == ["It goes to 9 Pear Row."]
}
