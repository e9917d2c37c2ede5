// The keys that work at the desk.
import widgets/shortcuts { Command, Keys }
import ./desk
import ./mail/shifts { Shift }
import ./rules/inquiries { Inquiry, Reply }
import ./words/phrases { answer_key, tray_key }
import ./words/prompts { prompt_for }

pub type Action = reply(Reply) | next_letter | next_bag | undo

pub fn commands_for(shift: Shift) -> List<Command<Action>> {
  var commands = List<Command<Action>>()
  match shift.on_desk() {
    none => commands.push(Command { id: :next_bag, label: "Open the next bag", keys: "n" })
    some(case) => {
      if case.inquiry.tray() is not none {
        commands.push(Command { id: :next_letter, label: "Next letter", keys: "enter" })
      }

      commands.append(replies_to(case.inquiry))
    }
  }

  if shift.can_undo() {
    commands.push(Command { id: :undo, label: "Undo", keys: "u" })
  }

  commands
}

fn replies_to(inquiry: Inquiry) -> List<Command<Action>> {
  var commands = List<Command<Action>>()
  for position, choice in prompt_for(inquiry).choices {
    keys = Keys.of(answer_key(position).lower_ascii()) else panic("an answer's key is a letter")
    commands.push(Command { id: :reply(:choose(position)), label: choice.label, keys })
  }

  for route in inquiry.open_routes() {
    keys = Keys.of(tray_key(route)) else panic("a tray's key is a digit")
    commands.push(Command { id: :reply(:throw(route)), label: "{route.title} tray", keys })
  }

  if inquiry.stage is :asking(_) {
    commands.push(Command { id: :reply(:cannot_read), label: "Can't tell", keys: "x" })
  }

  if inquiry.can_look_wider() {
    commands.push(Command { id: :reply(:look_wider), label: "Look wider", keys: "w" })
  }

  if inquiry.stage is not :returned {
    commands.push(Command { id: :reply(:send_back), label: "Return to sender", keys: "r" })
  }

  commands
}

pub fn run(action: Action) {
  match action {
    :reply(reply) => desk.reply(reply)
    :next_letter => desk.take_next()
    :next_bag => desk.open_next_bag()
    :undo => desk.undo()
  }
}
