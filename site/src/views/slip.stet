// The slip of paper on which the page asks its question, or says where the letter went.
import widgets/shortcuts { Command }
import ./command_buttons { CommandButton, UndoButton, run_by_click }
import ./route_badge { RouteBadge }
import ../commands { next_letter, ways_out }
import ../desk
import ../rules/addresses { Route }
import ../rules/candidates { routes_of }
import ../rules/inquiries { Inquiry }
import ../words/phrases { answer_key, tray_key }
import ../words/prompts { Choice, Prompt, prompt_for }

pub view Slip(inquiry: Inquiry) {
  live prompt = prompt_for(inquiry)
  live open_routes = inquiry.open_routes()

  <section class="slip card" aria-label="Question">
    <div class="words" aria-live="polite">
      <h2>{@prompt.title}</h2>
      <p>{@prompt.lines.join(" ")}</p>
    </div>
    if not @prompt.choices.is_empty() {
      <div class="choices" class.many={@prompt.choices.size > 6}>
        for position, choice in @prompt.choices key position {
          <ChoiceButton choice={choice} position={position}/>
        }
      </div>
    }
    if not @open_routes.is_empty() { <TrayKeys routes={@open_routes}/> }
    <footer>
      if inquiry.tray() is not none { <NextButton/> }
      <WaysOut inquiry={inquiry}/>
      <UndoButton class="end"/>
    </footer>
  </section>
}

view ChoiceButton(choice: Choice, position: Size) {
  <button
    class="choice"
    aria-keyshortcuts={answer_key(position)}
    on.click={run_by_click(event, :reply(:choose(position)))}
  >
    <kbd aria-hidden="true">{answer_key(position)}</kbd>
    <span class="label">
      <strong>{choice.label}</strong>
      if not choice.detail.is_empty() { <small>{choice.detail}</small> }
    </span>
    <span class="routes">
      for route in routes_of(choice.candidates) { <RouteBadge route={route}/> }
    </span>
  </button>
}

view TrayKeys(routes: [Route]) {
  <div class="tray-keys" role="group" aria-labelledby="tray-keys-title">
    <span id="tray-keys-title">"Or straight into a tray"</span>
    <div>
      for route in routes {
        <button
          class="small tray-{route.name}"
          aria-keyshortcuts={tray_key(route)}
          on.click={run_by_click(event, :reply(:throw(route)))}
        >
          <kbd class="tray-key">{tray_key(route)}</kbd>" {route.title}"
        </button>
      }
    </div>
  </div>
}

view WaysOut(inquiry: Inquiry) {
  has_nowhere_to_go = inquiry.stage is :offering([])

  for command in ways_out(inquiry) key command.label {
    <CommandButton
      command={command}
      class.primary={has_nowhere_to_go and command.id is :reply(:send_back)}
    />
  }
}

view NextButton() {
  is_last = desk.shift.position + 1 == desk.shift.cases.size
  command = if is_last { Command { ..next_letter, label: "Finish the bag" } } else { next_letter }

  <CommandButton command={command} class="primary" autofocus/>
}
