// The slip of paper on which the page asks its question, or says where the letter went.
import widgets/shortcuts { KeyCaps }
import ./route_badge { RouteBadge }
import ../desk
import ../rules/addresses { Route }
import ../rules/candidates { routes_of }
import ../rules/inquiries { Inquiry, Reply }
import ../words/phrases { answer_key, tray_key }
import ../words/prompts { Choice, Prompt, prompt_for }

pub view Slip(inquiry: Inquiry) {
  live prompt = prompt_for(inquiry)
  live open_routes = inquiry.open_routes()

  <section class="slip card" aria-label="Question">
    <div class="words" aria-live="polite">
      <h2>{@prompt.title}</h2>
      <p>{@prompt.lines.join(" ")}</p>
    </div>
    if not @prompt.choices.is_empty() {
      <div class="choices" class.many={@prompt.choices.size > 6}>
        for position, choice in @prompt.choices key position {
          <ChoiceButton choice={choice} position={position}/>
        }
      </div>
    }
    if not @open_routes.is_empty() { <TrayKeys routes={@open_routes}/> }
    <footer>
      if inquiry.tray() is not none { <NextButton/> }
      if inquiry.stage is not :returned { <WaysOut inquiry={inquiry}/> }
      <button
        class="ghost end"
        aria-label="Undo"
        disabled={not desk.shift.can_undo()}
        on.click={desk.undo()}
      >
        "Undo" <KeyCaps keys="u"/>
      </button>
    </footer>
  </section>
}

// The second click of a double click would land on whatever the first one brought up.
fn is_second(click: PointerEvent) -> Bool { click.click_count > 1 }

fn reply_by(click: PointerEvent, reply: Reply) {
  if not is_second(click) { desk.reply(reply) }
}

view ChoiceButton(choice: Choice, position: Size) {
  <button
    class="choice"
    aria-keyshortcuts={answer_key(position)}
    on.click={reply_by(event, :choose(position))}
  >
    <kbd aria-hidden="true">{answer_key(position)}</kbd>
    <span class="label">
      <strong>{choice.label}</strong>
      if not choice.detail.is_empty() { <small>{choice.detail}</small> }
    </span>
    <span class="routes">
      for route in routes_of(choice.candidates) { <RouteBadge route={route}/> }
    </span>
  </button>
}

view TrayKeys(routes: [Route]) {
  <div class="tray-keys" role="group" aria-labelledby="tray-keys-title">
    <span id="tray-keys-title">"Or straight into a tray"</span>
    <div>
      for route in routes {
        <button
          class="small tray-{route.name}"
          aria-keyshortcuts={tray_key(route)}
          on.click={reply_by(event, :throw(route))}
        >
          <kbd class="tray-key">{tray_key(route)}</kbd>" {route.title}"
        </button>
      }
    </div>
  </div>
}

view WaysOut(inquiry: Inquiry) {
  if inquiry.stage is :asking(_) {
    <button aria-label="Can't tell" on.click={reply_by(event, :cannot_read)}>
      "Can't tell" <KeyCaps keys="x"/>
    </button>
  }
  if inquiry.can_look_wider() {
    <button aria-label="Look wider" on.click={reply_by(event, :look_wider)}>
      "Look wider" <KeyCaps keys="w"/>
    </button>
  }
  <button
    aria-label="Return to sender"
    class.primary={inquiry.stage is :offering([])}
    on.click={reply_by(event, :send_back)}
  >
    "Return to sender" <KeyCaps keys="r"/>
  </button>
}

view NextButton() {
  label = if desk.shift.position + 1 == desk.shift.cases.size {
    "Finish the bag"
  } else {
    "Next letter"
  }

  <button
    class="primary"
    aria-label={label}
    autofocus
    on.click={if not is_second(event) { desk.take_next() }}
  >
    {label} <KeyCaps keys="enter"/>
  </button>
}
