// Buttons that do what the desk's keys do.
import widgets/shortcuts { Command, KeyCaps }
import ../commands { Action, run }
import ../desk

// The second click of a double click would land on whatever the first one brought up, so it
// doesn't answer a letter or take one.
pub fn run_by_click(click: PointerEvent, action: Action) {
  if click.click_count > 1 and action is :reply(_) | :next_letter { return }
  run(action)
}

pub view CommandButton(command: Command<Action>, ...button) {
  <button aria-label={command.label} on.click={run_by_click(event, command.id)} ...>
    {command.label} <KeyCaps keys={command.keys}/>
  </button>
}

pub view UndoButton(...button) {
  <CommandButton command={commands.undo} class="ghost" disabled={not desk.shift.can_undo()} .../>
}
