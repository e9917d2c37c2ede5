// What the rules' tests share: ways to write an address, badly or short, and to reply to it, and a
// slow model of whom a name fits.
import ./addresses { Door }
import ./inquiries { Inquiry, Reply }
import ./people { Person }
import ./scans { Scan }
import ../town/town

pub fn scan(number: Str, street: Str, zone: Str, name: Str = "Pat Doe", day: Str = "15") -> Scan {
  Scan { name, number, street, zone, day, month: town.date(6, 1).year_month() }.plain()
}

pub fn after(reading: Scan, replies: [Reply]) -> Inquiry {
  var inquiry = Inquiry(town.directory, reading)
  for reply in replies { inquiry.reply(reply) }
  inquiry
}

// Every stage that the clerk can reach from this one by answering, truly or not.
pub fn stages_from(inquiry: Inquiry) -> List<Inquiry> {
  :asking(question) = inquiry.stage else return [inquiry]
  replies = List.filled_by(question.answers.size, i => Reply.choose(i)) + [:cannot_read]
  [inquiry] + replies.flat_map(reply => {
    var next = copy inquiry
    next.reply(reply)
    stages_from(next)
  })
}

// This writes a street short, with none of the code that reads one or that packs the bags.
pub fn shortened(street: Str, has_stop: Bool = false) -> Text {
  stop = if has_stop { "." } else { "" }
  match street.cut_last(' ') {
    (first, some("Street" | "street")) => "{first} St{stop}"
    (first, some("Road")) => "{first} Rd{stop}"
    (first, some("Lane" | "lane")) => "{first} Ln{stop}"
    else => street
  }
}

// Each bit of `mask` blots out one character.
pub fn blotted(text: Str, mask: Int) -> Text {
  var reading = ""
  for i, char in text.chars.list() {
    reading.push_char(if (mask >> i) % 2 == 1 { '?' } else { char })
  }

  reading
}

// What a sender puts in place of a street's last word.
pub type LastWord = lane | street | st | left_off

pub type Mistake =
  | zone(u8)
  | last_word(LastWord)
  | dropped_letter(u8)
  | wrong_letter(u8)
  | swapped_digits
  | one_under
  | one_over

// The number, street and zone that a sender writes, who means this door.
pub fn miswritten(door: Door, mistake: Mistake) -> (Text, Text, Text) {
  var number = "{door.number}", street = copy door.street, zone = "{door.zone}"
  (word, _) = door.street.cut(' ')
  match mistake {
    :zone(other) => zone = "{other % 10}"
    :last_word(:left_off) => street = word
    :last_word(last) => street = "{word} {last.name}"
    :dropped_letter(n) => street = street[..n % street.size] + street[n % street.size + 1..]
    :wrong_letter(n) => street = "{street[..n % street.size]}x{street[n % street.size + 1..]}"
    :swapped_digits => number = number.chars.list().reversed().map(digit => "{digit}").join("")
    :one_under => number = "{door.number - 1}"
    :one_over => number = "{door.number + 1}"
  }

  (number, street, zone)
}

// This takes a name apart word by word, and shares no code with the page.
pub fn is_theirs(name: Str, person: Person) -> Bool {
  var words: List<Text> = name.upper_ascii().words().list().map(word => "{word}")
  if words.pop() != person.surname.upper_ascii() or words.is_empty() { return false }
  if words[0].trim_suffix(".") == person.title.name.upper_ascii() { _ = words.remove(0) }
  first_name = person.first_name.upper_ascii()
  match words {
    [] => true
    [word] => word == first_name or word.trim_suffix(".") == first_name[..1]
    else => false
  }
}

pub fn untitled(person: Person) -> Text { "{person.first_name} {person.surname}" }
