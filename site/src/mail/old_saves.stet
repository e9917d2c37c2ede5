// What a shift loses if an older version of the page saved it. Each version has a section below,
// with its entry, the upgrade from it, and the replies that it keeps.
//
// An upgrade drops no reply, and only marks the entry. All that it calls has to stay as it is for
// good, so it can't ask today's rules, and `Save.resume` has to see what was lost.
import json { Json }
import ./letters { Letter }
import ./shifts { Case }
import ../rules/inquiries { Reply }
import ../rules/offers { max_offers }
import ../rules/readings { fits, resembles }
import ../rules/scans { Scan }
import ../town/town

// The marks that versions 1, 2 and 3 leave, in that order. They're stored under these names.
pub data History {
  had_moved_answers: Bool = false,
  had_cut_offers: Bool = false,
  had_no_short_forms: Bool = false,
}

// The replies that still mean what the clerk said.
pub fn History.kept_replies(self, letter: Letter, replies: [Reply]) -> List<Reply> {
  claim result.has(:send_back) == replies.has(:send_back)

  var kept: List<Reply> = replies
  if @had_moved_answers { kept = kept_from_version_1(kept) }
  if @had_no_short_forms { kept = kept_from_version_3(letter, kept) }

  // This one has to sort the letter, so it waits until the others have dropped what they will.
  if @had_cut_offers { kept = kept_from_version_2(letter, kept) }
  kept
}

// W and R mean the same whatever is on the slip.
fn without_answers(replies: [Reply]) -> List<Reply> {
  replies.filter(reply => reply is :look_wider | :send_back)
}

// ---- Version 1 ----
// A number that begins with a smear now has more doors, and so may a clerk's own letter. Such a
// letter loses all its answers.

data EntryV1 { letter: Letter, replies: List<Reply> = [] }
pub EntryV1 is Json

pub EntryV2 is Json {
  version = 2
  fn upgrade(take old: EntryV1) -> EntryV2 {
    claim result.letter == old.letter and result.replies == old.replies

    had_moved_answers = old.letter.number.starts_with("[") or old.letter.home is :unknown
    EntryV2 { letter: old.letter, replies: old.replies, had_moved_answers }
  }
}

fn kept_from_version_1(replies: [Reply]) -> List<Reply> { without_answers(replies) }

// ---- Version 2 ----
// Until version 3, a long list of offers was cut to six. A letter loses a pick from such a list.

data EntryV2 { letter: Letter, replies: List<Reply> = [], had_moved_answers: Bool = false }

pub EntryV3 is Json {
  version = 3
  fn upgrade(take old: EntryV2) -> EntryV3 {
    claim result.letter == old.letter and result.replies == old.replies

    EntryV3 {
      letter: old.letter,
      replies: old.replies,
      had_moved_answers: old.had_moved_answers,
      had_cut_offers: true,
    }
  }
}

fn kept_from_version_2(letter: Letter, replies: [Reply]) -> List<Reply> {
  if replies.last() is not some(:choose(_)) { return replies }
  earlier = replies[..replies.size - 1]
  inquiry = Case(letter, replies: earlier).inquiry
  was_cut = inquiry.stage is :offering(_) and inquiry.suggestions().size > max_offers
  if was_cut { earlier } else { replies }
}

// ---- Version 3 ----
// Until version 4, no short form was read. A letter that may have one, even under a smudge, loses
// all its answers.

pub data EntryV3 {
  letter: Letter,
  replies: List<Reply> = [],
  had_moved_answers: Bool = false,
  had_cut_offers: Bool = false,
}

// The upgrade to today's entry calls this.
pub fn EntryV3.history(self) -> History {
  History {
    had_moved_answers: @had_moved_answers,
    had_cut_offers: @had_cut_offers,
    had_no_short_forms: true,
  }
}

fn kept_from_version_3(letter: Letter, replies: [Reply]) -> List<Reply> {
  has_answers = replies.any(reply => reply is :choose(_) | :cannot_read)
  if has_answers and may_be_written_short(letter.scan_as_written()) {
    without_answers(replies)
  } else {
    replies
  }
}

fn may_be_written_short(scan: Scan) -> Bool {
  may_hide_an_ending = town.directory.stretches.any(it => {
    scan.fits_street(it.street) != fits(scan.street, it.street)
      or scan.resembles_street(it.street) != resembles(scan.street, it.street)
  })

  may_have_a_new_name = town.directory.residents().any(it => {
    old_form = "{it.person.first_name} {it.person.surname}"
    it.person.forms().any(form => form != old_form and fits(scan.name, form))
  })

  scan.plain() != scan or may_hide_an_ending or may_have_a_new_name
}
