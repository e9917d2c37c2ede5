// The bag, the five routes' trays and the return pile.
import widgets/dialog
import ./envelope { Envelope }
import ../desk
import ../rules/addresses { Route }
import ../rules/inquiries { Tray }
import ../words/phrases { tray_key, tray_title }
import ../words/prompts { prompt_for }

// A taller pile would spill out of its tray.
const most_drawn = 12

pub view Trays() {
  var opened: Tray? = none
  live waiting = desk.shift.count_in_bag()

  <section class="trays" aria-label="Trays">
    <div class="tray bag">
      <Pile count={@waiting}/>
      <span class="plate">"Left in bag {desk.bag} " <b>"{@waiting}"</b></span>
    </div>
    for route in Route.all {
      <TrayButton
        tray={:route(route)}
        class="tray-{route.name}"
        on.click={@opened = :route(route)}
      />
    }
    <TrayButton tray={:returns} class="tray-returns" on.click={@opened = :returns}/>
  </section>
  if @opened is some(tray) { <Contents tray={tray} on.close={@opened = none}/> }
}

view TrayButton(tray: Tray, ...button) {
  count = desk.shift.in_tray(tray).size
  <button
    class="tray plain"
    aria-label="{tray_title(tray)}, {count.with_noun("letter", "letters")}"
    ...
  >
    <Pile count={count}/>
    if tray is :route(route) { <kbd class="tray-key">{tray_key(route)}</kbd> }
    <span class="plate">"{tray_title(tray)} " <b>"{count}"</b></span>
  </button>
}

view Pile(count: Int) {
  <span class="pile">
    for height in 0..min(count, most_drawn) {
      <i style.bottom="{height * 4}px" style.translate="{height * 7 % 11 - 5}px"></i>
    }
  </span>
}

view Contents(tray: Tray, on.close) {
  live positions = desk.shift.in_tray(tray)

  <dialog.Dialog class="contents" aria-label={tray_title(tray)} on.close={on.close()}>
    <header>
      <h2>
        if tray is :route(route) { "The {route.title} tray" } else { "The return pile" }
      </h2>
      <button on.click={on.close()}>"Close"</button>
    </header>
    if @positions.is_empty() { <p class="muted">"No letters have been put here yet."</p> }
    <ul>
      for position in @positions {
        case = desk.shift.cases.get(position) else continue
        prompt = prompt_for(case.inquiry)
        <li>
          <Envelope letter={case.letter}/>
          <p><strong>{prompt.title}</strong>{prompt.lines.join(" ")}</p>
        </li>
      }
    </ul>
  </dialog.Dialog>
}
