// The state of the clerk's desk. Views read it, and change it only through the functions here.
import ./mail/first_bag
import ./mail/shifts { Case, Shift }
import ./rules/inquiries { Reply }

pub var shift = Shift(first_bag.contents.map(letter => Case(letter)))

pub fn reply(given: Reply) { @shift.reply(given) }

pub fn take_next() { @shift.take_next() }

pub fn undo() { @shift.undo() }
