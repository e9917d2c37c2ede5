import crc
import ./old_saves { may_be_written_short }
import ../rules/addresses { Route }
import ../rules/inquiries { Tray }
import ../words/prompts { prompt_for }

type Step = choose(Bool) | cannot_read | send_back | look_wider | throw(Route) | next | undo | add

test "a shift is the same after it's saved and resumed" (steps: List<Step>) {
  var shift = Save.fresh(1).resume()
  for step in steps {
    match step {
      :choose(is_first) => shift.reply(:choose(if is_first { 0 } else { 1 }))
      :cannot_read => shift.reply(:cannot_read)
      :send_back => shift.reply(:send_back)
      :look_wider => shift.reply(:look_wider)
      :throw(route) => shift.reply(:throw(route))
      :next => shift.take_next()
      :undo => shift.undo()
      :add =>
        shift.add(Letter { name: "Zoë", number: "?", street: "?ell Street", zone: "", day: "9" })
    }
  }

  expect json.decode<Save>(json.encode(Save.of(1, shift))).resume() == shift
}

// Sums up every slip that these replies can lead to.
fn checksum_of_slips(letter: Letter, replies: [Reply], so_far: u32) -> u32 {
  inquiry = Case(letter, replies: replies).inquiry
  labels = prompt_for(inquiry).choices.map(choice => choice.label)
  var sum = crc.crc32(so_far, "{labels.join(";")}.")
  if inquiry.stage is :asking(_) {
    for reply in [Reply.choose(0), :choose(1), :cannot_read] {
      sum = checksum_of_slips(letter, replies + [reply], sum)
    }
  }

  sum
}

// If this fails, saved replies may have changed their meaning. See Entry for what to do then.
test "the slips have the answers that this version of the save was made with" {
  set_time_limit(120s)
  var sum: u32 = 0, widened: u32 = 0
  for number in ["", "?", "?8", "2?", "21", "021"] {
    for street in ["", "High Street", "?ill Lane", "?ill Street", "Mill Road", "Quay Side"] {
      for zone in ["", "?", "3"] {
        letter = Letter { name: "??? ?????", number, street, zone, day: "1?" }
        sum = checksum_of_slips(letter, [], sum)
        widened = checksum_of_slips(letter, [:look_wider], widened)
      }
    }
  }

  expect json.encode(Save.fresh(1)).contains(`"stet_version":4`) and sum == 2_955_260_832
  expect widened == 1_327_321_326
}

// Gives a letter as version 3 saved it, and as it's resumed now.
fn from_version_3(letter: Letter, replies: [Reply]) -> Shift {
  save = Save { bag: 1, position: 1, entries: [Entry { letter, replies }] }
  text = json.encode(save).replace(`"stet_version":4`, `"stet_version":3`)
  json.decode_saved<Save>(text.replace(`,"had_no_short_forms":false`, "")).resume()
}

fn posted(name: Str, number: Str, street: Str, zone: Str) -> Letter {
  Letter { name, number, street, zone, day: "08" }
}

test "an old answer is dropped if its letter may be written short, and a W or an R is kept" {
  letter = each(
    posted("Kit Lowe", "5", "Mill Rd", ""),
    posted("Kit Lowe", "5", "Mill [Rd]", ""),
    posted("Kit Lowe", "5", "[Pear] [Row]", ""),
    posted("Kit Lowe", "1[4]a", "[M]ill Lane", ""),
    posted("Kit Lowe", "14", "[M]ill Lane,", ""),
    posted("[Mrs] Pell", "7", "Pear Row", "1"),
    posted("I. Pell", "7", "Pea[r] Row", ""),
    posted("Ida Pell.", "7", "Pea[r] Row", ""),
  )

  expect from_version_3(letter, [:choose(0)]) == Shift([Case(letter)])
  expect from_version_3(letter, [:cannot_read, :look_wider, :choose(0)])
    == Shift([Case(letter, replies: [:look_wider])])
  expect from_version_3(letter, [:choose(0), :send_back])
    == Shift([Case(letter, replies: [:send_back])], position: 1)
}

test "a letter whose old answer is dropped comes back to the desk, even if it now needs none" {
  // The old page offered 5 Mill Lane and 5 Mill Road.
  shift = from_version_3(posted("Kit Lowe", "5", "Mill Rd", ""), [:choose(0)])
  expect shift.position == 0 and shift.cases[0].inquiry.stage == :routed(:heron)
}

test "an old letter that was routed without asking goes by today's rules, and doesn't come back" {
  // The old page put this in Wren.
  shift = from_version_3(posted("Mrs Pell", "7", "Pear Row", "1"), [])
  expect shift.position == 1 and shift.cases[0].inquiry.stage == :routed(:gull)
}

// The first four are as a clerk might write them, and the rest are from a bag.
const old_letters = [
  posted("Kit Lowe", "5", "Mill Rd", ""),
  posted("Kit Lowe", "5", "Bell Street", "4"),
  posted("[Mrs] Pell", "7", "Pear Row", "1"),
  posted("Kit Lowe", "[7]", "Pea? Row", ""),
] + bags.pack(1)

type Version = Int where 1 <= it <= 4
type Decision = first | second | cannot_read | send_back | look_wider

table reply_for(decision: Decision) -> Reply {
  :first       => :choose(0)
  :second      => :choose(1)
  :cannot_read => :cannot_read
  :send_back   => :send_back
  :look_wider  => :look_wider
}

data OldEntry { letter: Letter, replies: List<Reply> }
OldEntry is Json

test "whichever version saved a shift, it opens at the first letter that waits or lost an answer" (
  version: Version,
  drawn: [(u8, List<Decision>); 3],
) {
  entries = drawn.map(((pick, decisions)) => {
    letter = old_letters[pick % old_letters.size]
    OldEntry { letter, replies: decisions.map(decision => reply_for(decision)) }
  })

  marked: Text = if version == 1 { `{"letter"` } else { "\{\"stet_version\":{version},\"letter\"" }
  text = json.encode(entries).replace(`{"letter"`, marked)
  shift = json.decode_saved<Save>("\{\"bag\":1,\"position\":3,\"entries\":{text}}").resume()
  for i, entry in entries {
    inquiry = shift.cases[i].inquiry
    is_returned = entry.replies.has(:send_back)
    expect (inquiry.tray() == Tray.returns) == is_returned
    stands = is_returned or (inquiry.tray() is not none and inquiry.replies == entry.replies)
    if i <= shift.position { expect stands == (i < shift.position) }
  }
}

test "every old answer to the first bag is kept" {
  expect bags.pack(1).all(letter => not may_be_written_short(letter.scan_as_written()))
}
