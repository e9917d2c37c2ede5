import ./helpers { after, scan, stages_from }
import ../town/town

fn suggested(inquiry: Inquiry) -> List<Text> {
  inquiry.suggestions().map(it => it.destination().address())
}

test "candidates that share a route need no question" {
  inquiry = after(scan("?4", "Mill Lane", "1"), [])
  expect inquiry.tray() == Tray.route(:wren) and inquiry.delivery() is none
}

test "a number with a zero in front isn't taken for its neighbors, which are on another route" {
  expect after(scan("018", "High Street", "1"), []).tray() == Tray.route(:robin)
  expect suggested(after(scan("07", "Pear Row", "1", name: "Ida Pell"), [])) == ["9 Rope Walk"]
  expect after(scan("+18", "High Street", "1"), []).stage is :offering([])
}

test "a smudge may hide a zero in front, so 07 isn't taken for 17, which is on another route" {
  reading = scan("?7", "Church Street", "")
  expect suggested(after(reading, [])) == ["7 Church Street", "17 Church Street"]
  expect after(reading, []).stage is :asking(question) and question.field == :number
  expect after(reading, [:choose(0)]).tray() == Tray.route(:wren)
}

test "a mistaken address isn't sent to the wrong carrier for having a smudge or a zero as well" {
  (number, street, zone, meant) = each(
    ("20", "?ill Street", "1", "20 Mill Lane"),
    ("?2", "Quay Side", "", "11 Quay Side"),
    ("021", "Mill Road", "", "12 Mill Road"),
  )

  inquiry = after(scan(number, street, zone), [])
  expect inquiry.tray() is none and suggested(inquiry).has(meant)
}

test "one answer settles a letter that could be on two routes" {
  reading = scan("14", "?ill Lane", "")
  expect after(reading, []).tray() is none
  expect after(reading, [:choose(0)]).tray() == Tray.route(:lark)
  expect after(reading, [:choose(1)]).tray() == Tray.route(:wren)
}

test "if the clerk can't read a field, the next best is asked for, and then candidates are offered" {
  reading = scan("14", "?ill Lane", "?")
  expect after(reading, []).stage is :asking(first) and first.field == :street
  expect after(reading, [:cannot_read]).stage is :asking(second) and second.field == :zone
  expect after(reading, [:cannot_read, :cannot_read]).stage is :offering([_, _])
}

test "a field that was left out is asked for only when there are too many candidates to offer" {
  expect after(scan("16", "Quay Side", ""), []).stage is :offering([_, _])
  expect after(scan("", "Quay Side", ""), []).stage is :asking(question)
    and question.field == :number
}

test "six candidates are all offered, and seven are too many" {
  expect after(scan("25", "", ""), []).stage is :offering(offers) and offers.size == 6
  expect after(scan("18", "", ""), []).stage is :asking(_)
}

test "the likeliest explanation of a contradiction is offered first" {
  inquiry = after(scan("12", "Church Street", "3"), [])
  expect suggested(inquiry) == ["12 Church Street", "21 Church Street", "13 Church Street"]
}

test "a long list is offered route by route, in the order of the trays, and drops nothing" {
  inquiry = after(scan("", "", ""), [:cannot_read, :cannot_read, :cannot_read])
  expect inquiry.stage is :offering(offers) and offers.map(offer => offer.route) == Route.all
  expect suggested(inquiry).sorted() == town.doors.map(door => door.address()).sorted()
}

test "seven addresses that nothing more can be learned about are offered by route" {
  inquiry = after(scan("?4", "High Street", ""), [:cannot_read, :cannot_read])
  expect inquiry.stage is :offering(offers)
    and offers.map(offer => (offer.route, offer.candidates.size))
      == [(Route.wren, 2), (Route.lark, 2), (Route.robin, 3)]
}

test "forwarding isn't on offer when nobody can read the name" {
  inquiry = after(scan("7", "Pear Row", "1", name: "I?? Pell"), [:cannot_read])
  expect inquiry.tray() is none and suggested(inquiry) == ["7 Pear Row"]
}

test "the clerk isn't asked to guess a day that the postmark lacks, so it can't earn a label" {
  reading = scan("", "Quay Side", "4", name: "Tom Ashby", day: "")
  inquiry = after(reading, [:cannot_read])
  expect inquiry.stage is :offering(_) and inquiry.suggestions().all(it => it.order is none)
}

test "a letter with no candidates waits for the clerk to return it" {
  reading = scan("88", "Mill Lane", "1")
  expect after(reading, [:choose(0), :cannot_read]).replies.is_empty()
  expect after(reading, []).tray() is none and after(reading, [:send_back]).tray() == Tray.returns
}

test "a wider search forgets the answers before it, and what the clerk couldn't tell" {
  reading = scan("14", "?ill Lane", "?")
  earlier = each(1, 2, 3)
  replies = [Reply.cannot_read, :cannot_read, :choose(0)][..earlier]
  afresh = after(reading, [:look_wider])
  expect afresh.stage is :asking(_) and suggested(afresh).has("13 Mill Lane")
  expect after(reading, replies + [:look_wider]).stage == afresh.stage
  expect after(reading, [:choose(0), :look_wider]).stage == afresh.stage
}

test "a tray key keeps the addresses on its route, and does nothing if there are none" {
  reading = scan("1?", "???? Street", "")
  expect after(reading, []).open_routes() == [Route.wren, :robin, :heron, :gull]
  expect suggested(after(reading, [:throw(:gull)])).sorted()
    == ["10 Well Street", "11 Well Street", "12 Well Street"]
  expect after(reading, [:throw(:lark)]) == after(reading, [])
  expect after(reading, [:throw(:gull), :throw(:wren)]) == after(reading, [:throw(:gull)])
}

test "a tray key doesn't forward a letter whose name or day is in doubt" {
  reading = each(
    scan("7", "Pear Row", "1", name: "??? Pell"),
    scan("7", "Pear Row", "1", name: "I. Pell"),
    scan("26", "Mill Lane", "1", name: "Hugh Marsh", day: "2?"),
    scan("26", "Mill Lane", "1", name: "Hugh Marsh", day: ""),
  )

  expect after(reading, []).open_routes() == [Route.wren]
  expect after(reading, [:throw(:gull), :throw(:heron)]).replies.is_empty()
  expect after(reading, [:throw(:wren)]).delivery() is some(delivery) and delivery.order is none
  expect after(scan("55", "High Street", "2", name: "A. Quill"), []).open_routes().is_empty()
}

test "a tray key forwards a letter once the clerk has given its name" {
  reading = scan("?", "Pear Row", "1", name: "??? Pell")
  expect not after(reading, [:cannot_read]).open_routes().has(:gull)
  expect after(reading, [:cannot_read]).stage is :asking(question) and question.field == :name
  expect after(reading, [:cannot_read, :choose(0), :throw(:gull)]).delivery()?.order
    == town.directory.orders[0]
}

test "at a question, a tray key doesn't name one door while an order may lead to another" {
  inquiry = after(scan("21", "???? ????", "", name: "??? Ashby", day: "08"), [:throw(:lark)])
  expect suggested(inquiry) == ["21 Hill Lane", "12 Hill Lane"] and inquiry.delivery() is none
}

test "a tray key comes to the same as picking its route's offer" {
  reading = scan("7", "", "", name: each("Ida Pell", "??? Pell", "I. Pell"))
  giving_up = List.filled(Field.all.size, Reply.cannot_read)
  for position, route in Route.all {
    expect after(reading, giving_up + [:throw(route)]).suggestions()
      == after(reading, giving_up + [:choose(position)]).suggestions()
  }
}

test "a letter with nothing legible takes a reply for each field at most, and then a choice" {
  start = after(scan("??", "???? ??????", "?", name: "??? ?????", day: "??"), [])

  // A letter that's still waiting takes at least one reply more.
  runs = stages_from(start).map(it => it.replies.size + if it.tray() is none { 1 } else { 0 })
  expect runs.max() == 6
}
