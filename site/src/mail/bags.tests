import crc
import ./reports { outcome_of }
import ./shifts { Case }
import ../rules/addressees { addressee_of }
import ../rules/candidates { Possible }
import ../rules/helpers { is_theirs }
import ../rules/inquiries { Reply }
import ../rules/scans { Field }
import ../rules/short_forms { plain_street }

// A clerk who goes only by what's on the envelope and the map.
fn careful_reply(letter: Letter, inquiry: Inquiry) -> Reply {
  match inquiry.stage {
    :asking(question) => {
      position = question.answers.find_where(answer => reads_as(letter, question.field, answer))
      :choose(position else return :cannot_read)
    }
    :offering(offers) => {
      landmark =
        Landmark.all.first_where(it => letter.note.ends_with(it.title)) else return :send_back
      nearest =
        offers.min_by(it => landmark.distance_to(it.candidates[0].door).to_int_clamped(0, 1000))
      :choose(offers.find(nearest else return :send_back) else 0)
    }
    else => panic("the letter has its tray")
  }
}

fn reads_as(letter: Letter, field: Field, answer: Possible) -> Bool {
  seen = letter.spelled(field)
  match field {
    :street => answer.doors.any(door => door.street == plain_street(seen))
    :number => answer.doors.any(door => "{door.number}" == seen)
    :zone => answer.doors.any(door => "{door.zone}" == seen)
    :day => answer.days.any(day => Int(day.day) == seen.to_int())
    :name => answer.names.has(addressee_of(town.directory, seen))
  }
}

test "a careful clerk gets every letter right, in at most two answers" {
  number = each(1..=60)
  bag = pack(number)
  expect bag.size == if number == 1 { 12 } else { 15 }
  for letter in bag {
    var replies = List<Reply>(), case = Case(letter)
    while case.inquiry.tray() is none {
      replies.push(careful_reply(letter, case.inquiry))
      case = Case(letter, replies: replies)
    }

    expect outcome_of(case) == :right and replies.size <= 2
  }
}

test "each later bag has a short street, and a short name for a mover and for someone who stayed" {
  smudged = pack(each(2..=60)).filter(letter => letter.street.has('[') or letter.name.has('['))
  is_short = smudged.map(
    it => it.spelled(:street).cut_last(' ').1 is some("St" | "St." | "Rd" | "Rd." | "Ln" | "Ln.")
  )
  expect is_short.count(it => it) == 1

  names = smudged.map(letter => letter.spelled(:name))
  for people in [
    town.directory.orders.map(it => it.person),
    town.directory.stayers.map(it => it.person),
  ] {
    expect names.count(
      name => people.any(it => is_theirs(name, it) and not name.contains(it.first_name))
    ) == 1
  }
}

test "a bag is the same every time, and unlike the next" {
  expect pack(7) == pack(7) and pack(7) != pack(8)
}

fn checksum(letters: [Letter]) -> u32 {
  var sum: u32 = 0
  for letter in letters {
    ink = Field.all.map(field => "{letter.ink(field)}").join("|")
    sum = crc.crc32(sum, "{ink}|{letter.note}|{letter.style}.")
  }

  sum
}

test "the first bag holds the letters that it always has" {
  expect checksum(pack(1)) == 971_875_069
}

// Packing tries letters against the rules, so a change to those could change what's in a bag.
test "the later bags hold the letters that they have since short forms came in" {
  expect checksum(List.filled_by(59, i => i + 2).flat_map(number => pack(number))) == 1_573_632_639
}
