import widgets/shortcuts
import widgets/tabs
import ./commands { commands_for, run }
import ./desk
import ./mail/letters { Letter }
import ./views/composer { Composer }
import ./views/desk_view { Desk }
import ./views/directory_view { Orders, Streets }
import ./views/envelope { InkFilters }

table Screen | title: Str {
  desk       | "Desk"
  streets    | "Streets"
  orders     | "Forwarding"
  write      | "Write a letter"
}

view Page() {
  var screen = Screen.desk
  var listener = shortcuts.Listener()
  live keys = commands_for(desk.shift)

  fn press(key: KeyEvent) {
    if @screen != :desk { return }

    // A key that's held down mustn't answer a question that the clerk hasn't seen yet.
    if key.repeat { return }
    if @listener.press(key, @keys) is some(action) { run(action) }

    // On a button, Enter belongs to that button.
    if key.key == "Enter" and Window.find("button:focus", "id").is_empty() {
      key.prevent_default()
      desk.take_next()
    }
  }

  fn post(letter: Letter) {
    desk.add(letter)
    @screen = :desk
  }

  <div class="office" on.keydown={press(event)}>
    <header class="masthead">
      <hgroup>
        <h1>"Where Does This Letter Go"</h1>
        <p>"Tidewell sorting office, 1962. These are the letters that beat the machine."</p>
      </hgroup>
      <tabs.Tabs
        id="screens"
        aria-label="Screens"
        items={Screen.all}
        selected={@screen}
        on.select={@screen = value}
      >
        view label(tab) { {tab.title} }
      </tabs.Tabs>
    </header>
    <main>
      <tabs.Panel id="screens" class="stack" tabindex="-1">
        match @screen {
          :desk => <Desk/>
          :streets => <Streets/>
          :orders => <Orders/>
          :write => <Composer on.post={post(value)}/>
        }
      </tabs.Panel>
    </main>
    <InkFilters/>
  </div>
}
