// A letter as it is on paper. Each field is written in the source, and by people who write their
// own, as "[Mi]ll La?e". What's in brackets is smeared, so that a person can read it and the
// machine can't, and a question mark is a blot that nobody can read.
import time { Month }
import ../rules/addresses { Door }
import ../rules/readings { gap }
import ../rules/scans { Field, Scan }
import ../town/town

// Where the letter really belongs, which is unknown if the clerk wrote it. Sorting never sees this.
// The report marks by it, bags.stet packs fair letters by it, and old_saves.stet tells the clerk's
// own letters by it.
pub type Home = door(Door) | nowhere | unknown

// `note` is a remark in the corner of the envelope, which the machine takes no notice of.
pub data Letter {
  name: Text,
  number: Text,
  street: Text,
  zone: Text,
  day: Text,
  month: Month = 6,
  note: Text = "",
  home: Home = :unknown,
  style: u16 = 0,  // This chooses the paper, the ink and the handwriting.
}

pub type Wear = clear | smeared | blotted
pub data Mark { char: Char, wear: Wear }

pub fn Letter.ink(self, field: Field) -> Str {
  match field {
    :street => @street
    :number => @number
    :zone => @zone
    :name => @name
    :day => @day
  }
}

// Every kind of space is a plain one. Those at the ends are dropped, and several together count as
// one.
pub fn marks_of(ink: Str) -> List<Mark> {
  var marks = List<Mark>(), is_smeared = false
  for typed in ink.chars {
    char = if typed.is_space() { ' ' } else { typed }
    match char {
      '[' => is_smeared = true
      ']' => is_smeared = false
      '?' => marks.push(Mark { char, wear: :blotted })
      ' ' if marks.is_empty() or marks.last()?.char == ' ' => continue
      else => marks.push(Mark { char, wear: if is_smeared { :smeared } else { :clear } })
    }
  }

  if marks.last()?.char == ' ' { _ = marks.pop() }
  marks
}

fn machine_reading(ink: Str) -> Text {
  var reading = ""
  for mark in marks_of(ink) {
    reading.push_char(if mark.wear == :clear { mark.char } else { gap })
  }

  reading
}

pub fn Letter.scan(self) -> Scan { @scan_as_written().plain() }

pub fn Letter.scan_as_written(self) -> Scan {
  Scan {
    name: machine_reading(@name),
    number: machine_reading(@number),
    street: machine_reading(@street),
    zone: machine_reading(@zone),
    day: machine_reading(@day),
    month: town.date(@month, 1).year_month(),
  }
}

// The field as a person would read it.
pub fn Letter.spelled(self, field: Field) -> Text {
  marks_of(@ink(field)).map(mark => "{mark.char}").join("")
}

expect machine_reading("[Mi]ll La?e") == "??ll La?e"
expect machine_reading("  Mill   Lane ") == "Mill Lane"
expect machine_reading("Zo[ë") == "Zo?"
expect machine_reading("[ ]").is_empty()
