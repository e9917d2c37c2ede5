// One letter's way from the machine's scan to a tray. The claims on Inquiry hold for every letter
// on the page, whatever the clerk presses.
import time { Date }
import ./addresses { Directory, Door, Route }
import ./candidates {
  Candidate, Possible, Search, are_listed, may_be_meant, possible_for, routes_of,
  wider_search_adds_a_door,
}
import ./offers { Offer, are_singly_or_by_route, max_offers, offers_of, share_out }
import ./questions { Question, best_question, is_not_worth_asking, question_about }
import ./readings { fits, gap, is_smudged }
import ./scans { Field, Scan }
import ./truths { Answer, keeps_the_door }

pub type Tray = route(Route) | returns

// `choose` has the position of an answer, or of an offer. `throw` is a tray key.
pub type Reply = choose(Size) | cannot_read | send_back | look_wider | throw(Route)

pub type Stage =
  | asking(Question)
  // No question would help. With no offers, the letter can only go back.
  | offering(List<Offer>)
  | routed(Route)
  | picked(Offer)
  // The clerk chose a route by its tray key, perhaps with questions still to ask.
  | thrown(Offer)
  | returned

pub type Inquiry {
  pub readonly directory: Frozen<Directory>,
  pub readonly scan: Scan,
  pub readonly possible: Possible,
  pub readonly stage: Stage,
  pub readonly replies: List<Reply> = [],
  // A wider search starts afresh, so `unreadable` and `answers` go back only to the start of this.
  pub readonly search: Search = :first,
  pub readonly unreadable: List<Field> = [],
  // The page doesn't need these, but they let a claim say that the clerk answered truly.
  pub readonly answers: List<Answer> = [],
}
  // Only the clerk's answers rule anything out.
  claim every door: Door {
    if may_be_meant(@directory, @scan, @search, door)
        and every answer in @answers { answer.allows_door(door) } {
      @possible.doors.has(door)
    }
  }
  claim every name: Text {
    if fits(@scan.name, name)
        and every answer in @answers { answer.allows_name(@directory, name) } {
      @possible.has_name(@directory, name)
    }
  }
  claim every day: Date {
    if @scan.may_be_dated(day) and every answer in @answers { answer.allows_day(day) } {
      @possible.days.has(day)
    }
  }
  claim @answers.size <= @replies.size
  // Only the clerk widens the search.
  claim (@search == :wider) == @replies.has(:look_wider)
  claim not @possible.names.is_empty() and not @possible.days.is_empty()
  // Whatever the clerk answers, nothing is possible that the envelope rules out.
  claim every door in @possible.doors { @directory.has(door) }
  claim every door in @possible.doors { may_be_meant(@directory, @scan, @search, door) }
  claim every name in @possible.names { name.agrees_with(@directory, @scan.name) }
  claim every day in @possible.days { @scan.may_be_dated(day) }
  claim is_justified(@stage, @directory, @possible)
  // Until the clerk replies, no candidate is dropped, and nothing is picked or returned.
  claim if @replies.is_empty() {
    @possible == possible_for(@directory, @scan, :first)
      and @stage is :asking(_) | :offering(_) | :routed(_)
  }
  // The clerk isn't asked for a field that's legible, or that they've given up on.
  claim if @stage is :asking(question) {
    is_smudged(@scan.reading(question.field)) and not @unreadable.has(question.field)
  }
  // Nor are they asked for a name or a day that isn't there to be read.
  claim if @stage is :asking(question) { not is_guesswork(@scan, question.field) }
  claim every answer in @answers { not is_guesswork(@scan, answer.field) }
  // The clerk isn't left to guess while there's a smudge that's worth asking about.
  claim if @stage is :offering(_) | :picked(_) {
    has_asked_all(@directory, @scan, @possible, @unreadable)
  }
  // Nothing but a tray's own key skips those questions.
  claim if @stage is :thrown(offer) { @replies.last() == Reply.throw(offer.route) }
  // The questions come to an end. Each reply uses up a possibility or a field, or is the one pick,
  // or returns the letter. Only once can they start again.
  claim @replies.size + most_replies(@stage, @possible, @unreadable)
    <= replies_for(@directory, @scan, :first)
      + if @search == :wider { replies_for(@directory, @scan, :wider) } else { 0 }

spec fn replies_for(directory: Directory, scan: Scan, search: Search) -> Int {
  possible_for(directory, scan, search).size() + Field.all.size + 2
}

spec fn is_guesswork(scan: Scan, field: Field) -> Bool {
  field is :name | :day and scan.reading(field).is_empty()
}

spec fn has_asked_all(
  directory: Directory,
  scan: Scan,
  possible: Possible,
  unreadable: [Field],
) -> Bool {
  every field: Field {
    if scan.reading(field).has(gap) and not unreadable.has(field) {
      is_not_worth_asking(directory, possible, field)
    }
  }
}

spec fn most_replies(stage: Stage, possible: Possible, unreadable: [Field]) -> Int {
  match stage {
    :asking(_) => possible.size() + Field.all.count(field => not unreadable.has(field)) + 2
    :offering(_) => 2
    :routed(_) | :picked(_) | :thrown(_) => 1
    :returned => 0
  }
}

spec fn is_justified(stage: Stage, directory: Directory, possible: Possible) -> Bool {
  found = possible.candidates(directory)
  match stage {
    :asking(question) => question.divides(possible)
    :offering(offers) => share_out(offers, deliverable(possible, found))
      and are_singly_or_by_route(offers, deliverable(possible, found))
    :routed(route) => not found.is_empty()
      and every candidate in found { candidate.route() == route }
    :picked(offer) => offer.is_drawn_from(deliverable(possible, found))
    :thrown(offer) => offer.is_drawn_from(found)
      and any candidate in offer.candidates { is_deliverable(possible, candidate) }
      and every candidate in deliverable(possible, found) {
        candidate.route() != offer.route or offer.candidates.has(candidate)
      }
    :returned => true
  }
}

// A letter isn't forwarded on a guess, not even the clerk's.
pub fn is_deliverable(possible: Possible, candidate: Candidate) -> Bool {
  if candidate.order is some(order) { possible.is_sure_of(order) } else { true }
}

pub fn deliverable(possible: Possible, found: [Candidate]) -> List<Candidate> {
  found.filter(candidate => is_deliverable(possible, candidate))
}

pub fn Inquiry.new(take directory: Frozen<Directory>, take scan: Scan) -> Inquiry {
  claim result.replies.is_empty() and result.scan == scan and result.directory == directory
  claim result.unreadable.is_empty()

  // The clerk is troubled only when the route really is in doubt.
  claim (result.stage is :routed(_))
    == (routes_of(possible_for(directory, scan, :first).candidates(directory)).size == 1)

  possible = possible_for(directory, scan, :first)
  stage = next_stage(directory, scan, possible, [])
  Inquiry { directory, scan, possible, stage }
}

pub fn Inquiry.can_look_wider(self) -> Bool {
  @search == :first and @stage is not :returned and wider_search_adds_a_door(@directory, @scan)
}

// The routes whose tray keys work. A key tells nothing of the name or the day, so an order that's
// in doubt doesn't open the way to its route.
pub fn Inquiry.open_routes(self) -> List<Route> {
  claim every route: Route {
    result.has(route)
      == (@stage is :asking(_) | :offering(_)
        and any it in @suggestions() { it.route() == route and is_deliverable(@possible, it) })
  }

  if @tray() is none { routes_of(deliverable(@possible, @suggestions())) } else { [] }
}

spec fn Inquiry.takes(self, reply: Reply) -> Bool {
  match (@stage, reply) {
    (_, :look_wider) => @can_look_wider()
    (_, :send_back) => @stage is not :returned
    (_, :throw(route)) => @open_routes().has(route)
    (:asking(_), :cannot_read) => true
    (:asking(question), :choose(position)) => position < question.answers.size
    (:offering(offers), :choose(position)) => position < offers.size
    else => false
  }
}

pub fn Inquiry.reply(edit self, reply: Reply) {
  spec is_taken = old @takes(reply)
  spec starts_afresh = is_taken and reply is :look_wider

  // Any reply. It's recorded if it suits the stage, and otherwise it changes nothing.
  claim @scan == old @scan and @directory == old @directory
  claim if is_taken { @replies == old @replies + [reply] } else { identical(self, old self) }

  // Any reply but W brings in nothing new, and takes the letter nearer to its end.
  claim if is_taken and not starts_afresh {
    @search == old @search
      and @possible.is_within(old @possible)
      and most_replies(@stage, @possible, @unreadable)
        < old most_replies(@stage, @possible, @unreadable)
  }

  // A, B, C… give the answer, or pick the offer, that's at their own position.
  claim if is_taken and reply is :choose(position) and old @stage is :asking(question) {
    @possible == question.answers[position]
      and @answers
        == old @answers + [Answer { field: question.field, chosen: question.answers[position] }]
  }

  claim if is_taken and reply is :choose(position) and old @stage is :offering(offers) {
    @stage == :picked(offers[position]) and @answers == old @answers
  }

  claim if reply is not :choose(_) and not starts_afresh { @answers == old @answers }

  // X gives up on the field that was asked about.
  claim if reply is :cannot_read and old @stage is :asking(question) {
    @unreadable == old @unreadable + [question.field]
  } else {
    starts_afresh or @unreadable == old @unreadable
  }

  // A tray key keeps just what was still possible on its route. It never puts a letter in any tray
  // but its own, or takes one out of a tray.
  claim if is_taken and reply is :throw(route) {
    @stage is :thrown(offer)
      and offer.candidates == (old @suggestions()).filter(it => it.route() == route)
      and @possible == old @possible
      and old @tray() is none
      and @tray() == Tray.route(route)
  }

  // W makes every door within one mistake possible again, and every name and day.
  claim if starts_afresh {
    @search == :wider
      and @possible == possible_for(@directory, @scan, :wider)
      and @answers.is_empty()
      and @unreadable.is_empty()
      and @stage is :asking(_) | :offering(_) | :routed(_)
      and (@stage is :routed(_)) == (routes_of(@possible.candidates(@directory)).size == 1)
  }

  // R always returns a letter, nothing else does, and no reply brings it back.
  claim if old @stage is :returned {
    identical(self, old self)
  } else {
    (@stage is :returned) == (reply is :send_back)
  }

  match (copy @stage, reply) {
    (:asking(question), :choose(position)) if position < question.answers.size => {
      proof an_answer_narrows_the_doors(self, question, position)
      @possible = question.answers[position]
      @answers.push(Answer { field: question.field, chosen: @possible })
      @stage = next_stage(@directory, @scan, @possible, @unreadable)
    }
    (:asking(question), :cannot_read) => {
      @unreadable.push(question.field)
      @stage = next_stage(@directory, @scan, @possible, @unreadable)
    }
    (:offering(offers), :choose(position)) if position < offers.size =>
      @stage = :picked(offers[position])
    (_, :throw(route)) if @open_routes().has(route) => {
      candidates = @suggestions().filter(it => it.route() == route)
      @stage = :thrown(Offer { route, candidates })
    }
    (:asking(_) | :offering(_) | :routed(_) | :picked(_) | :thrown(_), :send_back) =>
      @stage = :returned
    (_, :look_wider) if @can_look_wider() => {
      @search = :wider
      @possible = possible_for(@directory, @scan, :wider)
      @unreadable.clear()
      @answers.clear()
      @stage = next_stage(@directory, @scan, @possible, @unreadable)
    }
    else => return
  }

  @replies.push(reply)
}

// An answer keeps each door that it's true of, and has none that wasn't possible before.
proof fn an_answer_narrows_the_doors(inquiry: Inquiry, question: Question, position: Size) {
  require inquiry.stage == :asking(question) and position < question.answers.size

  spec chosen = question.answers[position]
  claim every door in inquiry.possible.doors {
    if Answer { field: question.field, chosen }.allows_door(door) { chosen.doors.has(door) }
  }

  claim every door in chosen.doors { inquiry.possible.doors.has(door) }
  claim every door in chosen.doors {
    may_be_meant(inquiry.directory, inquiry.scan, inquiry.search, door)
  }

  prove every door in inquiry.possible.doors {
    if Answer { field: question.field, chosen }.allows_door(door) { chosen.doors.has(door) }
  } by {
    keeps_the_door(question, inquiry.possible, position, door)
  }
}

fn next_stage(directory: Directory, scan: Scan, possible: Possible, unreadable: [Field]) -> Stage {
  claim is_justified(result, directory, possible)
  claim result is :asking(_) | :offering(_) | :routed(_)
  claim if result is :asking(question) {
    not unreadable.has(question.field)
      and is_smudged(scan.reading(question.field))
      and not is_guesswork(scan, question.field)
  }

  claim if result is :offering(_) { has_asked_all(directory, scan, possible, unreadable) }
  claim (result is :routed(_)) == (routes_of(possible.candidates(directory)).size == 1)

  // No smudge that the clerk hasn't given up on would leave fewer routes in doubt.
  claim every field: Field {
    if result is :asking(asked)
        and scan.reading(field).has(gap)
        and not unreadable.has(field)
        and question_about(directory, possible, field) is some(other) {
      asked.worst_case(directory) <= other.worst_case(directory)
    }
  }

  found = possible.candidates(directory)
  if routes_of(found) is [route] { return :routed(route) }

  // The clerk can look harder at a smudge, but can only guess at a field that was left out. So
  // that's asked for last, and only if there are too many candidates to offer. A name or a day is
  // never asked for then, since the guess would decide whether the letter is forwarded.
  untried = Field.all.filter(field => not unreadable.has(field))
  smudged = untried.filter(field => scan.reading(field).has(gap))
  if best_question(directory, possible, smudged) is some(question) { return :asking(question) }

  // The search is slow without this.
  prove has_asked_all(directory, scan, possible, unreadable)

  missing =
    untried.filter(field => field is :street | :number | :zone and scan.reading(field).is_empty())
  if found.size > max_offers and best_question(directory, possible, missing) is some(question) {
    return :asking(question)
  }

  :offering(offers_of(scan, deliverable(possible, found)))
}

// This is none while the letter is waiting for the clerk.
pub fn Inquiry.tray(self) -> Tray? {
  match @stage {
    :asking(_) | :offering(_) => none
    :routed(route) => :route(route)
    :picked(offer) | :thrown(offer) => :route(offer.route)
    :returned => :returns
  }
}

// The addresses that the page suggests. It shows no others for this letter.
pub fn Inquiry.suggestions(self) -> List<Candidate> {
  claim every it in result {
    is_real(@directory, it.door) and is_real(@directory, it.destination())
  }

  claim every it in result { @possible.candidates(@directory).has(it) }

  // While the letter waits, none that could be delivered is left out.
  claim if @stage is :asking(_) | :offering(_) {
    every it in deliverable(@possible, @possible.candidates(@directory)) { result.has(it) }
  }

  suggested = match @stage {
    :asking(_) | :routed(_) => @possible.candidates(@directory)
    :offering(offers) => offers.flat_map(offer => offer.candidates)
    :picked(offer) | :thrown(offer) => offer.candidates
    :returned => []
  }

  prove every it in suggested { @possible.candidates(@directory).has(it) }
  prove are_listed(@directory, suggested)
  suggested
}

// This says again, in the brief's words, what it is for an address to be in the directory.
spec fn is_real(directory: Directory, door: Door) -> Bool {
  any stretch in directory.stretches {
    stretch.street == door.street
      and stretch.first <= door.number <= stretch.last
      and (stretch.side == :odd) == (door.number % 2 == 1)
      and stretch.zone == door.zone
      and stretch.route == door.route
  }
}

// The one candidate that a sorted letter is left with, if it's down to one. A letter gets a
// forwarding label only from this.
pub fn Inquiry.delivery(self) -> Candidate? {
  claim if result is some(candidate) {
    @tray() == Tray.route(candidate.route()) and @suggestions() == [candidate]
  }

  claim if result is some(candidate) and candidate.order is some(order) {
    @directory.orders.has(order)
      and order.from == candidate.door
      and every name in @possible.names { name.singles_out(order) }
      and every day in @possible.days { order.first_day <= day <= order.last_day }
  }

  // A sorted letter that's down to one candidate is never left without its label.
  claim (result is not none) == (@tray() is not none and @suggestions().size == 1)

  [only] = @suggestions() else return none
  if @tray() is not none and is_deliverable(@possible, only) { only } else { none }
}
