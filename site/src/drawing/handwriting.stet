// Sets out the writing on an envelope that's 560 wide and 320 high.
import random
import time
import ./glyphs { glyph_for }
import ../mail/letters { Letter, Wear, marks_of }
import ../rules/scans { Field }
import ../town/town

// A character that has no glyph has no path, and is printed in type.
pub data Stroke { char: Char, path: Text?, wear: Wear, x: F64, y: F64, tilt: F64, width: F64 }

// A line's strokes start from 0, and the whole line is then moved and scaled.
pub data Line {
  field: Field?,
  x: F64,
  y: F64,
  scale: F64,
  slant: F64,
  width: F64,
  strokes: List<Stroke>,
}

type Hand { seed: Int, slant: F64, wobble: F64, spacing: F64 }

const rubber_stamp = Hand { seed: 0, slant: 0.0, wobble: 0.0, spacing: 1.5 }
const right_margin = 530.0
const address_scale = 2.25
const usual_width = 9.0

fn hand_of(letter: Letter) -> Hand {
  var rng = random.new(letter.style)
  Hand {
    seed: letter.style,
    slant: -16.0 * rng.float(),
    wobble: 0.5 + rng.float(),
    spacing: 0.4 + 0.7 * rng.float(),
  }
}

// The line is made smaller if it would be wider than `room`.
fn Hand.write(self, ink: Str, at: (F64, F64), scale: F64, room: F64, field: Field? = none) -> Line {
  var rng = random.stream(@seed, at.1.to_int_clamped(0, 320)), strokes = List<Stroke>(), x = 0.0
  for mark in marks_of(ink) {
    glyph = glyph_for(mark.char)
    width = glyph?.width else usual_width
    y = @wobble * (rng.float() - 0.5)
    tilt = @wobble * (rng.float() - 0.5) * 7.0
    strokes.push(Stroke { char: mark.char, path: glyph?.path, wear: mark.wear, x, y, tilt, width })
    x += width + @spacing
  }

  // A field that was left out still has a place, so that it can be pointed at.
  width = if strokes.is_empty() { 2.0 * usual_width } else { x }
  Line { field, x: at.0, y: at.1, scale: min(scale, room / width), slant: @slant, width, strokes }
}

fn Line.end(self) -> F64 { @x + @width * @scale }

pub fn address_lines(letter: Letter) -> List<Line> {
  hand = hand_of(letter)
  name = hand.write(letter.name, (72.0, 168.0), address_scale, right_margin - 72.0, field: :name)
  number = hand.write(letter.number, (100.0, 222.0), address_scale, 150.0, field: :number)
  street_x = number.end() + 20.0
  street = hand.write(
    letter.street,
    (street_x, 222.0),
    address_scale,
    right_margin - street_x,
    field: :street,
  )
  post_town = hand.write(town.name, (150.0, 276.0), address_scale, 200.0)
  zone = hand.write(letter.zone, (post_town.end() + 20.0, 276.0), address_scale, 90.0, field: :zone)
  note = hand.write(letter.note, (34.0, 62.0), 1.45, 270.0)
  [name, number, street, post_town, zone, note]
}

// These are set out round the middle of the postmark.
pub fn postmark_lines(letter: Letter) -> List<Line> {
  month = time.month_names[letter.month - 1].first_bytes(3).upper_ascii()
  [
    centered(rubber_stamp.write(month, (0.0, -20.0), 0.95, 60.0)),
    centered(rubber_stamp.write(letter.day, (0.0, 13.0), 1.9, 60.0, field: :day)),
    centered(rubber_stamp.write("{town.year}", (0.0, 32.0), 0.85, 60.0)),
  ]
}

fn centered(take line: Line) -> Line {
  x = -line.width * line.scale / 2.0
  Line { ..line, x }
}

test "the longest address stays on the envelope" {
  long = "W".repeat(40)
  letter = Letter { name: long, number: long, street: long, zone: long, day: long, note: long }
  expect address_lines(letter).all(line => line.end() <= right_margin + 0.001)
}
