// What the browser keeps of a shift. Only the letters and the clerk's replies are saved, and all
// else is worked out again, so no saved text can put a letter where the rules wouldn't.
import json { Json }
import ./bags
import ./letters { Letter }
import ./shifts { Case, Shift }
import ../rules/inquiries { Reply }
import ../rules/offers { max_offers }

pub type BagNumber = Int where it >= 1

// A reply is a position on the slip. So when a change to the rules moves a slip's answers, raise
// the version, and drop the replies that no longer mean what the clerk said.
data Entry { letter: Letter, replies: List<Reply> = [], had_cut_offers: Bool = false }

// Before version 3, a long list of offers was cut to six, so a pick from one is asked for again.
// This isn't done in `upgrade`, since all that it calls has to stay as it is for good.
fn Entry.resume(self) -> Case {
  if @had_cut_offers and @replies.last() is some(:choose(_)) {
    case = Case(@letter, replies: @replies[..@replies.size - 1])
    if case.inquiry.stage is :offering(_) and case.inquiry.suggestions().size > max_offers {
      return case
    }
  }

  Case(@letter, replies: @replies)
}

pub Entry is Json {
  version = 3
  fn upgrade(take old: EntryV2) -> Entry {
    Entry { letter: old.letter, replies: old.replies, had_cut_offers: true }
  }
}

data EntryV2 { letter: Letter, replies: List<Reply> = [] }

pub EntryV2 is Json {
  version = 2
  fn upgrade(take old: EntryV1) -> EntryV2 {
    EntryV2 { letter: old.letter, replies: if old.has_moved_answers() { [] } else { old.replies } }
  }
}

data EntryV1 { letter: Letter, replies: List<Reply> = [] }
pub EntryV1 is Json

// A number that begins with a smudge has more doors than it had. So may a clerk's own letter.
fn EntryV1.has_moved_answers(self) -> Bool {
  @letter.number.starts_with("[") or @letter.home is :unknown
}

pub type Save { pub readonly bag: BagNumber, position: Size, entries: List<Entry> }
pub Save is Json { is_saved = true }

pub fn Save.fresh(bag: BagNumber) -> Save {
  Save { bag, position: 0, entries: bags.pack(bag).map(letter => Entry { letter }) }
}

pub fn Save.of(bag: BagNumber, shift: Shift) -> Save {
  entries = shift.cases.map(case => Entry { letter: case.letter, replies: case.inquiry.replies })
  Save { bag, position: shift.position, entries }
}

pub fn Save.resume(self) -> Shift {
  Shift(@entries.map(entry => entry.resume()), position: @position)
}
