import ./first_bag

fn first_shift() -> Shift { Shift(first_bag.contents.map(letter => Case(letter))) }

test "a letter stays on the desk until it has a tray" {
  var shift = first_shift()
  shift.take_next()
  expect shift.position == 0
  shift.reply(:choose(1))
  expect shift.in_tray(:route(:wren)) == [0]
  shift.take_next()
  expect shift.position == 1
}

test "a letter that needs no question isn't in its tray until its turn" {
  var shift = first_shift()
  expect shift.in_tray(:route(:robin)).is_empty()
  shift.reply(:send_back)
  shift.take_next()
  expect shift.in_tray(:route(:robin)) == [1]
}

test "undo goes back to the last reply, past letters that needed none" {
  var shift = first_shift()
  expect not shift.can_undo()
  shift.reply(:choose(0))
  shift.take_next()
  shift.take_next()
  shift.undo()
  expect shift == first_shift()
}

test "an added letter goes after one that's settled, and before one that isn't" {
  extra = Letter { name: "Me", number: "1", street: "", zone: "", day: "1" }
  var waiting = first_shift(), settled = first_shift()
  settled.reply(:choose(1))
  waiting.add(extra)
  settled.add(extra)
  expect waiting.letters()[..2].map(it => it.name) == ["Me", "Edith Crane"]
  expect settled.letters()[..2].map(it => it.name) == ["Edith Crane", "Me"]
    and settled.position == 1
}

test "a shift doesn't resume past a letter that's waiting" {
  expect Shift(first_shift().cases, position: 7).position == 0
}

test "undo takes back a wider search or a return, to just where the letter was" {
  letter = Letter { name: "Kit", number: "14", street: "?ill Lane", zone: "?", day: "8" }
  way_out = each(Reply.look_wider, :send_back)
  var before = Shift([Case(letter)])
  for reply in [Reply.cannot_read, :cannot_read, :choose(1)] {
    before.reply(reply)
    var after = copy before
    after.reply(way_out)
    expect after != before
    after.undo()
    expect after == before
  }
}
