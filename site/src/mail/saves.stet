// What the browser keeps of a shift. Only the letters and the clerk's replies are saved, and all
// else is worked out again, so no saved text can put a letter where the rules wouldn't.
import json { Json }
import ./bags
import ./letters { Letter }
import ./shifts { Case, Shift }
import ../rules/inquiries { Reply }

pub type BagNumber = Int where it >= 1

data Entry { letter: Letter, replies: List<Reply> = [] }

pub type Save { pub readonly bag: BagNumber, position: Size, entries: List<Entry> }
pub Save is Json

pub fn Save.fresh(bag: BagNumber) -> Save {
  Save { bag, position: 0, entries: bags.pack(bag).map(letter => Entry { letter }) }
}

pub fn Save.of(bag: BagNumber, shift: Shift) -> Save {
  entries = shift.cases.map(case => Entry { letter: case.letter, replies: case.inquiry.replies })
  Save { bag, position: shift.position, entries }
}

pub fn Save.resume(self) -> Shift {
  Shift(@entries.map(entry => Case(entry.letter, replies: entry.replies)), position: @position)
}
