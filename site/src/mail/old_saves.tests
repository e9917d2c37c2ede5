import test_tabs
import ./bags
import ./saves { Save }
import ./shifts { Shift }
import ../clerk { choices, counts, labels, open_saved, title }
import ../rules/addresses { Door }
import ../rules/inquiries { Tray }
import ../rules/scans { Field }

data OldEntry { letter: Letter, replies: List<Reply> }

fn entry(letter: Letter, replies: [Reply]) -> OldEntry { OldEntry { letter, replies } }

fn posted(name: Str, number: Str, street: Str, zone: Str, day: Str = "08") -> Letter {
  Letter { name, number, street, zone, day }
}

// Writes a save as that version of the page would. It's done by hand, so that it can't follow a
// change to how today's save is written.
fn old_save(version: Int, position: Int, entries: [OldEntry]) -> Text {
  stamp: Text = if version == 1 { "" } else { "\"stet_version\":{version}," }
  marks = match version {
    3 => `,"had_cut_offers":false`
    4 => `,"had_cut_offers":false,"had_no_short_forms":false`
    else => ""
  }

  written = entries.map(it => {
    replies = it.replies.map(reply => reply_text(reply)).join(",")
    "\{{stamp}\"letter\":{letter_text(it.letter)},\"replies\":[{replies}]{marks}}"
  })

  "\{\"bag\":2,\"position\":{position},\"entries\":[{written.join(",")}]}"
}

// A field that has its default is left out.
fn letter_text(it: Letter) -> Text {
  var members = Field.all.map(field => "\"{field.name}\":{json.quote(it.ink(field))}")
  if it.month != 6 { members.push("\"month\":{it.month}") }
  if not it.note.is_empty() { members.push("\"note\":{json.quote(it.note)}") }
  if it.style != 0 { members.push("\"style\":{it.style}") }
  match it.home {
    :door(door) => members.push("\"home\":{door_text(door)}")
    :nowhere => members.push(`"home":"nowhere"`)
    :unknown => {}
  }

  "\{{members.join(",")}}"
}

fn door_text(door: Door) -> Text {
  json.fill(
    `{"door": {"number": ?, "street": ?, "zone": ?, "route": ?}}`,
    Int(door.number),
    door.street,
    door.zone,
    door.route.name,
  )
}

fn reply_text(reply: Reply) -> Text {
  match reply {
    :choose(position) => "\{\"choose\":{position}}"
    :cannot_read => `"cannot_read"`
    :send_back => `"send_back"`
    :look_wider => `"look_wider"`
    :throw(_) => panic("no old version had tray keys")
  }
}

fn resumed(save: Str) -> Shift { json.decode_saved<Save>(save).resume() }

// The letter was the only one, and had left the desk.
fn from_version_3(letter: Letter, replies: [Reply]) -> Shift {
  resumed(old_save(3, 1, [entry(letter, replies)]))
}

test "an old answer is dropped if its letter may be written short, and a W or an R is kept" {
  letter = each(
    posted("Kit Lowe", "5", "Mill Rd", ""),
    posted("Kit Lowe", "5", "Mill [Rd]", ""),
    posted("Kit Lowe", "5", "[Pear] [Row]", ""),
    posted("Kit Lowe", "1[4]a", "[M]ill Lane", ""),
    posted("Kit Lowe", "14", "[M]ill Lane,", ""),
    posted("[Mrs] Pell", "7", "Pear Row", "1"),
    posted("I. Pell", "7", "Pea[r] Row", ""),
    posted("Ida Pell.", "7", "Pea[r] Row", ""),
  )

  expect from_version_3(letter, [:choose(0)]) == Shift([Case(letter)])
  expect from_version_3(letter, [:cannot_read, :look_wider, :choose(0)])
    == Shift([Case(letter, replies: [:look_wider])])
  expect from_version_3(letter, [:choose(0), :send_back])
    == Shift([Case(letter, replies: [:send_back])], position: 1)
}

test "a letter whose old answer is dropped comes back to the desk, even if it now needs none" {
  // The old page offered 5 Mill Lane and 5 Mill Road.
  shift = from_version_3(posted("Kit Lowe", "5", "Mill Rd", ""), [:choose(0)])
  expect shift.position == 0 and shift.cases[0].inquiry.stage == :routed(:heron)
}

test "an old letter that was routed without asking goes by today's rules, and doesn't come back" {
  // The old page put this in Wren.
  shift = from_version_3(posted("Mrs Pell", "7", "Pear Row", "1"), [])
  expect shift.position == 1 and shift.cases[0].inquiry.stage == :routed(:gull)
}

// The first four are as a clerk might write them, and the rest are from a bag.
const old_letters = [
  posted("Kit Lowe", "5", "Mill Rd", ""),
  posted("Kit Lowe", "5", "Bell Street", "4"),
  posted("[Mrs] Pell", "7", "Pear Row", "1"),
  posted("Kit Lowe", "[7]", "Pea? Row", ""),
] + bags.pack(1)

type Version = Int where 1 <= it <= 4
type Decision = first | second | cannot_read | send_back | look_wider

table reply_for(decision: Decision) -> Reply {
  :first       => :choose(0)
  :second      => :choose(1)
  :cannot_read => :cannot_read
  :send_back   => :send_back
  :look_wider  => :look_wider
}

test "whichever version saved a shift, it opens at the first letter that waits or lost an answer" (
  version: Version,
  drawn: [(u8, List<Decision>); 3],
) {
  entries = drawn.map(((pick, decisions)) => {
    letter = old_letters[pick % old_letters.size]
    entry(letter, decisions.map(decision => reply_for(decision)))
  })

  shift = resumed(old_save(version, 3, entries))
  for i, saved in entries {
    inquiry = shift.cases[i].inquiry
    is_returned = saved.replies.has(:send_back)
    expect (inquiry.tray() == Tray.returns) == is_returned
    stands = is_returned or (inquiry.tray() is not none and inquiry.replies == saved.replies)
    if i <= shift.position { expect stands == (i < shift.position) }
  }
}

test "every old answer to the first bag is kept" {
  expect bags.pack(1).all(letter => not may_be_written_short(letter.scan_as_written()))
}

fn from_a_bag(letter: Letter, number: Int, street: Str) -> Letter {
  Letter { ..letter, home: :door(town.door(number, street)) }
}

test "an old save's letter is asked about again if its answers have moved, and the rest are kept"
    with test_tabs {
  // To the first version, the first answer for Kit Moss was "18, 28, 38 or 48".
  kit = from_a_bag(posted("Kit Moss", "[2]8", "High Street", "", day: "07"), 28, "High Street")
  eve = from_a_bag(posted("Eve Yeo", "14", "[M]ill Lane", "", day: "07"), 14, "Mill Lane")
  tab = open_saved(old_save(1, 1, [entry(kit, [:choose(0)]), entry(eve, [:choose(1)])]))
  expect title(tab) == "Which house number is it?" and counts(tab) == "1 0 0 0 0 0 0"
  tab.press("b")
  tab.reload()
  expect title(tab) == "That settles it: Robin"
  tab.press("enter")
  expect title(tab) == "That settles it: Wren"
}

// The first version offered 5 Mill Lane and 5 Mill Road. The clerk replied, and pressed Enter.
fn mill_road_in_version_1(reply: Reply) -> Text {
  kit = Letter { ..posted("Kit Lowe", "5", "Mill Rd", ""), style: 7 }
  old_save(1, 1, [entry(kit, [reply]), entry(bags.pack(1)[0], [])])
}

test "a letter that the clerk returned on the first version is still returned" with test_tabs {
  tab = open_saved(mill_road_in_version_1(:send_back))
  for _ in 0..2 {
    expect title(tab) == "Which street is it?" and counts(tab) == "0 0 0 0 0 0 1"
    tab.reload()
  }

  tab.press("b")
  tab.reload()
  expect counts(tab) == "0 1 0 0 0 0 1"
}

test "a letter that loses its answer from the first version comes back, though it needs none"
    with test_tabs {
  tab = open_saved(mill_road_in_version_1(:choose(0)))
  for _ in 0..2 {
    expect title(tab) == "Routed without asking: Heron" and counts(tab) == "1 0 0 0 1 0 0"
    tab.reload()
  }

  tab.press("enter")
  tab.reload()
  expect title(tab) == "Which street is it?" and counts(tab) == "0 0 0 0 1 0 0"
}

test "an old save's pick from a list that was cut short is asked for again, and nothing else is"
    with test_tabs {
  // The second version's second offer for this was 3 Pear Row, which is Wren's.
  long_list = posted("Kit Lowe", "[7]", "Pea? Row", "")
  tab = open_saved(old_save(2, 1, [
    entry(long_list, [:cannot_read, :cannot_read, :choose(1)]),
    entry(posted("Kit Lowe", "5", "Bell Street", "4"), [:choose(1)]),
    entry(long_list, [:cannot_read, :cannot_read, :send_back]),
  ]))

  expect choices(tab) == ["Wren", "Heron"] and counts(tab) == "2 0 0 0 0 0 0"
  tab.press("b")
  tab.reload()
  expect title(tab) == "Your choice: Heron"
  tab.press("enter")
  expect title(tab) == "Your choice: Gull"
  tab.press("enter")
  expect title(tab) == "Returned to sender"
}

test "an old save's letter is asked about again if it may be written short, and only once"
    with test_tabs {
  // To the third version, the second letter's answers were "Ida Pell" and "Someone else".
  tab = open_saved(old_save(3, 2, [
    entry(posted("A[v]a Quill", "55", "High Street", "2", day: "20"), [:choose(1)]),
    entry(posted("[Mrs] Pell", "7", "Pear Row", "1"), [:choose(1)]),
    entry(posted("Kit Lowe", "5", "High St", "2"), [:send_back]),
  ]))

  expect title(tab) == "Who is it for?" and counts(tab) == "1 0 0 0 0 1 0"
  tab.press("a")
  tab.reload()
  expect labels(tab) == ["Forward to 9 Rope Walk"]
  tab.press("enter")
  expect title(tab) == "Returned to sender"
}

test "a save from before tray keys opens unchanged, and its waiting letter takes one"
    with test_tabs {
  tab = open_saved(old_save(4, 1, [
    entry(posted("[Mrs] Pell", "7", "Pear Row", "1"), [:choose(0)]),
    entry(posted("Kit Lowe", "5", "Mill [Rd]", ""), [:cannot_read]),
  ]))

  expect choices(tab) == ["5 Mill Lane", "5 Mill Road"] and counts(tab) == "0 0 0 0 0 1 0"
  tab.press("4")
  tab.reload()
  expect title(tab) == "Your choice: Heron" and counts(tab) == "0 0 0 0 1 1 0"
}
