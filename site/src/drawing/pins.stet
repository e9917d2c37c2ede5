// What the map points out for a letter.
import ../rules/addresses { Door, Order }
import ../rules/groups { grouped }
import ../rules/inquiries { Inquiry }
import ../words/phrases { answer_key }
import ../words/prompts { prompt_for }

pub data Pin { door: Door, label: Text }

pub data Highlights { doors: List<Door>, orders: List<Order>, pins: List<Pin> = [] }

pub fn highlights_for(inquiry: Inquiry) -> Highlights {
  // The map never points at a house that isn't in the directory.
  claim every door in result.doors { inquiry.directory.has(door) }
  claim every pin in result.pins { inquiry.directory.has(pin.door) }

  found = inquiry.suggestions()
  Highlights {
    doors: found.map(candidate => candidate.destination()),
    orders: found.filter_map(candidate => candidate.order),
    pins: pins_for(inquiry),
  }
}

// Each choice gets a pin with its key, in the middle of its doors. Pins on one door are merged.
fn pins_for(inquiry: Inquiry) -> List<Pin> {
  if inquiry.delivery() is some(candidate) {
    return [Pin { door: candidate.destination(), label: "✓" }]
  }

  var pins = List<Pin>()
  for position, choice in prompt_for(inquiry).choices {
    middle = choice.candidates[(choice.candidates.size - 1) / 2]
    pins.push(Pin { door: middle.destination(), label: answer_key(position) })
  }

  grouped(pins, pin => pin.door)
    .map(same => Pin { door: same[0].door, label: same.map(pin => pin.label).join("") })
}
