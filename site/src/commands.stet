// The keys that work at the desk.
import widgets/shortcuts { Command, Keys }
import ./desk
import ./mail/shifts { Shift }
import ./rules/inquiries { Reply }
import ./words/phrases { answer_key }
import ./words/prompts { prompt_for }

pub type Action = reply(Reply) | undo | next_bag

pub fn commands_for(shift: Shift) -> List<Command<Action>> {
  var commands: List<Command<Action>> = [
    Command { id: :undo, label: "Undo", keys: "u" },
    Command { id: :undo, label: "Undo", keys: "mod+z" },
  ]

  case = shift.on_desk()
    else return commands + [Command { id: :next_bag, label: "Open the next bag", keys: "n" }]

  for position, choice in prompt_for(case.inquiry).choices {
    keys = Keys.of(answer_key(position).lower_ascii()) else panic("an answer's key is a letter")
    commands.push(Command { id: :reply(:choose(position)), label: choice.label, keys })
  }

  commands.push(Command { id: :reply(:cannot_read), label: "Can't tell", keys: "x" })
  commands.push(Command { id: :reply(:send_back), label: "Return to sender", keys: "r" })
  commands
}

pub fn run(action: Action) {
  match action {
    :reply(reply) => desk.reply(reply)
    :undo => desk.undo()
    :next_bag => desk.open_next_bag()
  }
}
