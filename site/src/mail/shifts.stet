// A bag of letters that crosses the clerk's desk in order.
import ./letters { Letter }
import ../rules/inquiries { Inquiry, Reply, Tray }
import ../town/town

pub type Case { pub readonly letter: Letter, pub readonly inquiry: Inquiry }
  claim @inquiry.directory == town.directory
  // What's decided about a letter comes from its own envelope.
  claim @inquiry.scan == @letter.scan()

pub fn Case.new(take letter: Letter, replies: [Reply] = []) -> Case {
  claim result.letter == letter
  claim (result.inquiry.stage is :returned) == replies.has(:send_back)

  var inquiry = Inquiry(town.directory, letter.scan())
  for reply in replies { inquiry.reply(reply) }

  Case { letter, inquiry }
}

// The case at `position` is on the desk, and those after it are still in the bag.
pub type Shift { pub readonly cases: List<Case>, pub readonly position: Size }
  claim @position <= @cases.size
  // No letter leaves the desk until it has a tray.
  claim every i in 0..@position { @cases[i].inquiry.tray() is not none }

// A shift can't resume beyond a letter that's still waiting for the clerk.
pub fn Shift.new(take cases: List<Case>, position: Size = 0) -> Shift {
  waiting = cases.find_where(case => case.inquiry.tray() is none) else cases.size
  Shift { cases, position: min(position, waiting) }
}

pub fn Shift.letters(self) -> List<Letter> { @cases.map(case => case.letter) }

pub fn Shift.on_desk(self) -> read Case? { @cases.get(@position) }

pub fn Shift.is_over(self) -> Bool { @position == @cases.size }

// The letter on the desk isn't counted.
pub fn Shift.count_in_bag(self) -> Int { max(@cases.size - @position - 1, 0) }

pub fn Shift.reply(edit self, reply: Reply) {
  claim @letters() == old @letters()

  // Only the letter on the desk is answered.
  claim @position == old @position and @cases.size == old @cases.size
  claim every i, case in old @cases { i == @position or @cases[i] == case }

  if @is_over() { return }
  @cases[@position].inquiry.reply(reply)
}

pub fn Shift.take_next(edit self) {
  claim @cases == old @cases
  claim @position
    == old @position
      + if old @on_desk() is some(case) and case.inquiry.tray() is not none { 1 } else { 0 }

  if @on_desk() is some(case) and case.inquiry.tray() is not none { @position += 1 }
}

// Puts a letter straight on the desk. One that's waiting there goes back on top of the bag.
pub fn Shift.add(edit self, take letter: Letter) {
  claim @cases.size == old @cases.size + 1 and @cases[@position].letter == letter
  claim every i, case in old @cases {
    @cases[if i < @position { i } else { i + 1 }] == case
  }

  @take_next()
  @cases.insert(@position, Case(letter))
}

fn Shift.last_replied(self) -> Size? {
  claim if result is some(i) { i <= @position and i < @cases.size }

  @cases[..min(@position + 1, @cases.size)].find_last_where(
    case => not case.inquiry.replies.is_empty()
  )
}

pub fn Shift.can_undo(self) -> Bool { @last_replied() is not none }

// Takes back the clerk's last reply, and brings that letter back to the desk.
pub fn Shift.undo(edit self) {
  claim @letters() == old @letters()

  // Only the letter that comes back to the desk is changed.
  claim @position <= old @position and @cases.size == old @cases.size
  claim every i, case in old @cases { i == @position or @cases[i] == case }

  position = @last_replied() else return
  var replies = copy @cases[position].inquiry.replies
  _ = replies.pop()
  @position = position
  @cases[position] = Case(@cases[position].letter, replies: replies)
}

// The positions of the letters in a tray. The one on the desk counts as soon as it's settled.
pub fn Shift.in_tray(self, tray: Tray) -> List<Size> {
  claim every i in result { i < @cases.size }
  claim every i in 0..@cases.size {
    result.has(i) == (i <= @position and @cases[i].inquiry.tray() == tray)
  }

  var positions = List<Size>()
  for i, case in @cases {
    if i <= @position and case.inquiry.tray() == tray { positions.push(i) }
  }

  positions
}

pub proof fn each_letter_ends_in_one_tray(shift: Shift, i: Size, other: Tray) {
  require shift.is_over() and i < shift.cases.size
  claim shift.cases[i].inquiry.tray() is some(tray)
    and shift.in_tray(other).has(i) == (other == tray)
}
