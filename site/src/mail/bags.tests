import crc
import ./reports { outcome_of }
import ./shifts { Case }
import ../rules/addressees { addressee_of }
import ../rules/candidates { Possible }
import ../rules/inquiries { Reply }
import ../rules/scans { Field }

// A clerk who goes only by what's on the envelope and the map.
fn careful_reply(letter: Letter, inquiry: Inquiry) -> Reply {
  match inquiry.stage {
    :asking(question) => {
      position = question.answers.find_where(answer => reads_as(letter, question.field, answer))
      :choose(position else return :cannot_read)
    }
    :offering(offers) => {
      landmark =
        Landmark.all.first_where(it => letter.note.ends_with(it.title)) else return :send_back
      nearest =
        offers.min_by(it => landmark.distance_to(it.candidates[0].door).to_int_clamped(0, 1000))
      :choose(offers.find(nearest else return :send_back) else 0)
    }
    else => panic("the letter has its tray")
  }
}

fn reads_as(letter: Letter, field: Field, answer: Possible) -> Bool {
  seen = letter.spelled(field)
  match field {
    :street => answer.doors.any(door => door.street == seen)
    :number => answer.doors.any(door => "{door.number}" == seen)
    :zone => answer.doors.any(door => "{door.zone}" == seen)
    :day => answer.days.any(day => Int(day.day) == seen.to_int())
    :name => answer.names.has(addressee_of(town.directory, seen))
  }
}

test "a careful clerk gets every letter right, in at most two answers" {
  bag = pack(each(1..=60))
  expect bag.size == 12
  for letter in bag {
    var replies = List<Reply>(), case = Case(letter)
    while case.inquiry.tray() is none {
      replies.push(careful_reply(letter, case.inquiry))
      case = Case(letter, replies: replies)
    }

    expect outcome_of(case) == :right and replies.size <= 2
  }
}

test "a bag is the same every time, and unlike the next" {
  expect pack(7) == pack(7) and pack(7) != pack(8)
}

// Packing tries letters against the rules, so a change to those could change what's in a bag.
test "the bags hold the letters that they always have" {
  var sum: u32 = 0
  for number in 1..=60 {
    for letter in pack(number) {
      ink = Field.all.map(field => "{letter.ink(field)}").join("|")
      sum = crc.crc32(sum, "{ink}|{letter.note}|{letter.style}.")
    }
  }

  expect sum == 553_329_396
}
