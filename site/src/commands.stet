// What the clerk can do at the desk. Each command's label, its key and when it applies are given
// here, for the keyboard, the help and the buttons alike.
import widgets/shortcuts { Command, Keys }
import ./desk
import ./mail/shifts { Shift }
import ./rules/inquiries { Inquiry, Reply }
import ./words/phrases { answer_key, tray_key }
import ./words/prompts { prompt_for }

pub type Action = reply(Reply) | next_letter | next_bag | undo

pub const next_letter = Command { id: Action.next_letter, label: "Next letter", keys: "enter" }
pub const next_bag = Command { id: Action.next_bag, label: "Open the next bag", keys: "n" }
pub const undo = Command { id: Action.undo, label: "Undo", keys: "u" }

pub fn commands_for(shift: Shift) -> List<Command<Action>> {
  var commands = List<Command<Action>>()
  match shift.on_desk() {
    none => commands.push(next_bag)
    some(case) => {
      if case.inquiry.tray() is not none { commands.push(next_letter) }
      commands.append(answers_and_tray_keys(case.inquiry))
      commands.append(ways_out(case.inquiry))
    }
  }

  if shift.can_undo() { commands.push(undo) }
  commands
}

fn answers_and_tray_keys(inquiry: Inquiry) -> List<Command<Action>> {
  var commands = List<Command<Action>>()
  for position, choice in prompt_for(inquiry).choices {
    keys = Keys.of(answer_key(position).lower_ascii()) else panic("an answer's key is a letter")
    commands.push(Command { id: :reply(:choose(position)), label: choice.label, keys })
  }

  for route in inquiry.open_routes() {
    keys = Keys.of(tray_key(route)) else panic("a tray's key is a digit")
    commands.push(Command { id: :reply(:throw(route)), label: "{route.title} tray", keys })
  }

  commands
}

// Those of X, W and R that apply to the letter.
pub fn ways_out(inquiry: Inquiry) -> List<Command<Action>> {
  var commands = List<Command<Action>>()
  if inquiry.stage is :asking(_) {
    commands.push(Command { id: :reply(:cannot_read), label: "Can't tell", keys: "x" })
  }

  if inquiry.can_look_wider() {
    commands.push(Command { id: :reply(:look_wider), label: "Look wider", keys: "w" })
  }

  if inquiry.stage is not :returned {
    commands.push(Command { id: :reply(:send_back), label: "Return to sender", keys: "r" })
  }

  commands
}

pub fn run(action: Action) {
  match action {
    :reply(reply) => desk.reply(reply)
    :next_letter => desk.take_next()
    :next_bag => desk.open_next_bag()
    :undo => desk.undo()
  }
}
