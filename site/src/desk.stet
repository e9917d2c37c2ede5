// The state of the clerk's desk, which is kept in the browser. Views read it, and change it only
// through the functions here.
import storage
import ./mail/letters { Letter }
import ./mail/saves { Save }
import ./mail/shifts { Shift }
import ./rules/inquiries { Reply }

live store = storage.slot("shift", Save.fresh(1))

pub live bag = @store.value.bag
pub live shift = @store.value.resume()

// This changes the shift that's on the screen, and not one that another tab has just saved, since a
// key means nothing apart from the question that the clerk was looking at.
fn change(make_change: fn(edit Shift)) {
  var changed = copy @shift
  make_change(edit changed)
  @store.set(Save.of(@bag, changed))
}

pub fn reply(given: Reply) { change(it => it.reply(given)) }

pub fn take_next() { change(it => it.take_next()) }

pub fn undo() { change(it => it.undo()) }

pub fn add(letter: Letter) { change(it => it.add(letter)) }

pub fn open_next_bag() {
  if @shift.is_over() { @store.set(Save.fresh(@bag + 1)) }
}

pub fn start_again() { @store.set(Save.fresh(1)) }
