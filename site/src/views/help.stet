// How the page works, and a way to begin again.
import widgets/dialog
import widgets/shortcuts { Command }
import ../commands { Action }
import ../desk
import ../rules/addresses { Route }
import ../words/phrases { either, tray_key }

pub view Help(keys: [Command<Action>], on.close, on.restart) {
  action start_again() {
    skip if running

    detail = "The trays will be emptied, and any letters that you wrote will be gone."
    if await dialog.confirm(
      "Start again from bag 1?",
      detail: detail,
      accept: "Start again",
      is_destructive: true,
    ) {
      desk.start_again()
      await on.restart()
    }
  }

  <dialog.Dialog class="help" aria-label="How it works" on.close={on.close()}>
    <h2>"How it works"</h2>
    <p>
      "The sorting machine can't read through a smear, but you can. The desk compares what the machine "
      "did read with the town's directory, and asks you for the one detail that best separates the routes. "
      "If an address contradicts itself, it offers the likeliest doors. Then look for a note on the envelope, "
      "and find the place on the map."
    </p>
    <h3>"Tray keys"</h3>
    <p class="tray-help">
      "If you can see the route at a glance, press its key: "
      "{either(Route.all.map(route => "{tray_key(route)} for {route.title}"))}. "
      "A key works while the slip asks or offers, if the letter can go that way. It won't forward a "
      "letter whose name or day is in doubt."
    </p>
    <h3>"Short forms"</h3>
    <ul class="short-forms">
      <li>
        "St, Rd and Ln are Street, Road and Lane. No. 7, No 7 and 7a are number 7. Capitals, and a comma "
        "or a full stop at the end, make no difference. None of these counts as a mistake."
      </li>
      <li>
        "A surname needs a title, a first name or an initial in front, and every part has to be right. "
        "So Mrs Pell is Mrs Ida Pell, but Miss Ida Pell and plain Pell aren't."
      </li>
      <li>
        "I. Pell could be Ida or Ivo. A name that fits several people at a door gets no forwarding label. "
        "Forwarding shows who moved and who stayed."
      </li>
    </ul>
    <h3>"If the desk has it wrong"</h3>
    <ul>
      <li>
        <strong>"Look wider (W)"</strong>
        " starts the letter afresh, with every door that's one mistake away as well."
      </li>
      <li>
        <strong>"Return to sender (R)"</strong>
        " sends the letter back, even if it's already in a route's tray."
      </li>
    </ul>
    <h3>"What you can count on"</h3>
    <ul>
      <li>
        "Every address that's suggested exists, on the correct odd or even side of its street."
      </li>
      <li>"A letter is routed without asking only when all its candidates share one route."</li>
      <li>
        "Mail is forwarded only for the person named in an order, and only if it was postmarked within the order's dates."
      </li>
    </ul>
    <h3>"Keys for the desk just now"</h3>
    <shortcuts.Sheet commands={keys}/>
    <footer>
      <button class="ghost" on.click={start_again()}>"Start again from bag 1"</button>
      <button class="primary" autofocus on.click={on.close()}>"Close"</button>
    </footer>
  </dialog.Dialog>
}
