// What the browser keeps of a shift. Only the letters and the clerk's replies are saved, and all
// else is worked out again, so no saved text can put a letter where the rules wouldn't.
import format { Flat }
import json { Json }
import ./bags
import ./letters { Letter }
import ./old_saves { EntryV3, History }
import ./shifts { Case, Shift }
import ../rules/inquiries { Reply }

pub type BagNumber = Int where it >= 1

pub type Save { pub readonly bag: BagNumber, position: Size, entries: List<Entry> }
pub Save is Json { is_saved = true }

// `history` is blank unless an older version saved the entry, and then it may cost some replies.
data Entry { letter: Letter, replies: List<Reply> = [], history: Flat<History> = Flat(History {}) }

// An answer is saved as its position on the slip. So when a change to the rules moves a slip's
// answers, raise the version, and add a section to old_saves.stet.
pub Entry is Json {
  version = 4
  fn upgrade(take old: EntryV3) -> Entry {
    claim result.letter == old.letter and result.replies == old.replies

    Entry { letter: old.letter, replies: old.replies, history: Flat(old.history()) }
  }
}

pub fn Save.fresh(bag: BagNumber) -> Save {
  Save { bag, position: 0, entries: bags.pack(bag).map(letter => Entry { letter }) }
}

pub fn Save.of(bag: BagNumber, shift: Shift) -> Save {
  entries = shift.cases.map(case => Entry { letter: case.letter, replies: case.inquiry.replies })
  Save { bag, position: shift.position, entries }
}

// The shift opens where it was, or else at an earlier letter that has to be seen again.
pub fn Save.resume(self) -> Shift {
  claim result.cases.size == @entries.size
  claim every i, entry in @entries { result.cases[i].letter == entry.letter }

  // A letter that the clerk returned is still returned.
  claim every i, entry in @entries {
    if entry.replies.has(:send_back) { result.cases[i].inquiry.stage is :returned }
  }

  // Any other that's past the desk has every reply that the clerk gave it.
  claim every i, entry in @entries {
    if i < result.position and not entry.replies.has(:send_back) {
      result.cases[i].inquiry.replies == entry.replies
    }
  }

  cases = @entries.map(entry => entry.resume())
  comes_back = List.filled_by(cases.size, i => @entries[i].comes_back(cases[i]))
  Shift(cases, position: min(@position, comes_back.find(true) else cases.size))
}

fn Entry.resume(self) -> Case {
  Case(@letter, replies: @history.value.kept_replies(@letter, @replies))
}

// A letter that has lost a reply comes back to the desk, even if it now needs none, so that it
// doesn't change trays unseen. One that's returned stays so, whatever was answered before that.
fn Entry.comes_back(self, resumed: Case) -> Bool {
  resumed.inquiry.replies != @replies and not @replies.has(:send_back)
}
