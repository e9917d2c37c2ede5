import widgets/shortcuts
import ./commands { commands_for, run }
import ./desk
import ./views/desk_view { Desk }
import ./views/envelope { InkFilters }

view Page() {
  var listener = shortcuts.Listener()
  live keys = commands_for(desk.shift)

  fn press(key: KeyEvent) {
    // A key that's held down mustn't answer a question that the clerk hasn't seen yet.
    if key.repeat { return }
    if @listener.press(key, @keys) is some(action) { run(action) }

    // On a control, Enter belongs to that control.
    if key.key == "Enter" and key.target_is_self { desk.take_next() }
  }

  <div class="office" on.keydown={press(event)}>
    <header class="masthead">
      <hgroup>
        <h1>"Where Does This Letter Go"</h1>
        <p>"Tidewell sorting office, 1962. These are the letters that beat the machine."</p>
      </hgroup>
    </header>
    <main class="stack"><Desk/></main>
    <InkFilters/>
  </div>
}
