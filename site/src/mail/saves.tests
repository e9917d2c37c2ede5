import crc
import ../rules/addresses { Route }
import ../words/prompts { prompt_for }

type Step = choose(Bool) | cannot_read | send_back | look_wider | throw(Route) | next | undo | add

test "a shift is the same after it's saved and resumed" (steps: List<Step>) {
  var shift = Save.fresh(1).resume()
  for step in steps {
    match step {
      :choose(is_first) => shift.reply(:choose(if is_first { 0 } else { 1 }))
      :cannot_read => shift.reply(:cannot_read)
      :send_back => shift.reply(:send_back)
      :look_wider => shift.reply(:look_wider)
      :throw(route) => shift.reply(:throw(route))
      :next => shift.take_next()
      :undo => shift.undo()
      :add =>
        shift.add(Letter { name: "Zoë", number: "?", street: "?ell Street", zone: "", day: "9" })
    }
  }

  expect json.decode<Save>(json.encode(Save.of(1, shift))).resume() == shift
}

// Sums up every slip that these replies can lead to.
fn checksum_of_slips(letter: Letter, replies: [Reply], so_far: u32) -> u32 {
  inquiry = Case(letter, replies: replies).inquiry
  labels = prompt_for(inquiry).choices.map(choice => choice.label)
  var sum = crc.crc32(so_far, "{labels.join(";")}.")
  if inquiry.stage is :asking(_) {
    for reply in [Reply.choose(0), :choose(1), :cannot_read] {
      sum = checksum_of_slips(letter, replies + [reply], sum)
    }
  }

  sum
}

// If this fails, saved replies may have changed their meaning. See Entry for what to do then.
test "the slips have the answers that this version of the save was made with" {
  set_time_limit(120s)
  var sum: u32 = 0, widened: u32 = 0
  for number in ["", "?", "?8", "2?", "21", "021"] {
    for street in ["", "High Street", "?ill Lane", "?ill Street", "Mill Road", "Quay Side"] {
      for zone in ["", "?", "3"] {
        letter = Letter { name: "??? ?????", number, street, zone, day: "1?" }
        sum = checksum_of_slips(letter, [], sum)
        widened = checksum_of_slips(letter, [:look_wider], widened)
      }
    }
  }

  expect json.encode(Save.fresh(1)).contains(`"stet_version":4`) and sum == 2_955_260_832
  expect widened == 1_327_321_326
}
