// What the browser keeps of a shift. Only the letters and the clerk's replies are saved, and all
// else is worked out again, so no saved text can put a letter where the rules wouldn't.
import json { Json }
import ./bags
import ./letters { Letter }
import ./shifts { Case, Shift }
import ../rules/inquiries { Reply }
import ../rules/offers { max_offers }
import ../rules/readings { fits, resembles }
import ../rules/scans { Scan }
import ../town/town

pub type BagNumber = Int where it >= 1

// A reply is a position on the slip. So when a change to the rules moves a slip's answers, raise
// the version, and drop the replies that no longer mean what the clerk said.
data Entry {
  letter: Letter,
  replies: List<Reply> = [],
  had_moved_answers: Bool = false,
  had_cut_offers: Bool = false,
  had_no_short_forms: Bool = false,
}

// Old replies are dropped here and not in `upgrade`, since all that it calls has to stay as it is
// for good, and `Save.resume` has to see what was lost.
fn Entry.resume(self) -> Case {
  // W and R mean the same whatever is on the slip.
  if @has_stale_answers() {
    return Case(@letter, replies: @replies.filter(reply => reply is :look_wider | :send_back))
  }

  // Before version 3, a long list of offers was cut to six, so a pick from one is asked for again.
  if @had_cut_offers and @replies.last() is some(:choose(_)) {
    case = Case(@letter, replies: @replies[..@replies.size - 1])
    if case.inquiry.stage is :offering(_) and case.inquiry.suggestions().size > max_offers {
      return case
    }
  }

  Case(@letter, replies: @replies)
}

// Some letters had other slips in version 1. So did any that may have a short form, before
// version 4.
fn Entry.has_stale_answers(self) -> Bool {
  @replies.any(reply => reply is :choose(_) | :cannot_read)
    and (@had_moved_answers
      or (@had_no_short_forms and may_be_written_short(@letter.scan_as_written())))
}

fn may_be_written_short(scan: Scan) -> Bool {
  may_hide_an_ending = town.directory.stretches.any(it => {
    scan.fits_street(it.street) != fits(scan.street, it.street)
      or scan.resembles_street(it.street) != resembles(scan.street, it.street)
  })

  may_have_a_new_name = town.directory.residents().any(it => {
    old_form = "{it.person.first_name} {it.person.surname}"
    it.person.forms().any(form => form != old_form and fits(scan.name, form))
  })

  scan.plain() != scan or may_hide_an_ending or may_have_a_new_name
}

pub Entry is Json {
  version = 4
  fn upgrade(take old: EntryV3) -> Entry {
    claim result.letter == old.letter and result.replies == old.replies

    Entry {
      letter: old.letter,
      replies: old.replies,
      had_moved_answers: old.had_moved_answers,
      had_cut_offers: old.had_cut_offers,
      had_no_short_forms: true,
    }
  }
}

data EntryV3 {
  letter: Letter,
  replies: List<Reply> = [],
  had_moved_answers: Bool = false,
  had_cut_offers: Bool = false,
}

pub EntryV3 is Json {
  version = 3
  fn upgrade(take old: EntryV2) -> EntryV3 {
    claim result.letter == old.letter and result.replies == old.replies

    EntryV3 {
      letter: old.letter,
      replies: old.replies,
      had_moved_answers: old.had_moved_answers,
      had_cut_offers: true,
    }
  }
}

data EntryV2 { letter: Letter, replies: List<Reply> = [], had_moved_answers: Bool = false }

pub EntryV2 is Json {
  version = 2
  fn upgrade(take old: EntryV1) -> EntryV2 {
    claim result.letter == old.letter and result.replies == old.replies

    EntryV2 { letter: old.letter, replies: old.replies, had_moved_answers: old.has_moved_answers() }
  }
}

data EntryV1 { letter: Letter, replies: List<Reply> = [] }
pub EntryV1 is Json

// A number that begins with a smudge has more doors than it had. So may a clerk's own letter.
fn EntryV1.has_moved_answers(self) -> Bool {
  @letter.number.starts_with("[") or @letter.home is :unknown
}

pub type Save { pub readonly bag: BagNumber, position: Size, entries: List<Entry> }
pub Save is Json { is_saved = true }

pub fn Save.fresh(bag: BagNumber) -> Save {
  Save { bag, position: 0, entries: bags.pack(bag).map(letter => Entry { letter }) }
}

pub fn Save.of(bag: BagNumber, shift: Shift) -> Save {
  entries = shift.cases.map(case => Entry { letter: case.letter, replies: case.inquiry.replies })
  Save { bag, position: shift.position, entries }
}

// A letter that has lost an answer comes back to the desk, even if it now needs none, so that it
// doesn't change trays unseen. One that's returned stays so, whatever was answered before that.
pub fn Save.resume(self) -> Shift {
  claim result.cases.size == @entries.size
  claim every i, entry in @entries { result.cases[i].letter == entry.letter }

  // A letter that the clerk returned is still returned.
  claim every i, entry in @entries {
    if entry.replies.has(:send_back) { result.cases[i].inquiry.stage is :returned }
  }

  // Any other that's past the desk has every reply that the clerk gave it.
  claim every i, entry in @entries {
    if i < result.position and not entry.replies.has(:send_back) {
      result.cases[i].inquiry.replies == entry.replies
    }
  }

  cases = @entries.map(entry => entry.resume())
  for i, entry in @entries {
    if cases[i].inquiry.replies != entry.replies and not entry.replies.has(:send_back) {
      return Shift(cases, position: min(@position, i))
    }
  }

  Shift(cases, position: @position)
}
