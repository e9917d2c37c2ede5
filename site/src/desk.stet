// The state of the clerk's desk. Views read it, and change it only through the functions here.
import ./mail/bags
import ./mail/shifts { Case, Shift }
import ./rules/inquiries { Reply }

pub var bag = 1
pub var shift = shift_for(1)

fn shift_for(number: Int) -> Shift { Shift(bags.pack(number).map(letter => Case(letter))) }

pub fn reply(given: Reply) { @shift.reply(given) }

pub fn take_next() { @shift.take_next() }

pub fn undo() { @shift.undo() }

pub fn open_next_bag() {
  if not @shift.is_over() { return }
  @bag += 1
  @shift = shift_for(@bag)
}
