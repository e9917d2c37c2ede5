import icons { Icon }
import widgets/dialog
import widgets/shortcuts
import widgets/tabs
import ./commands { commands_for, run }
import ./desk
import ./enter_key { enter_key }
import ./mail/letters { Letter }
import ./views/composer { Composer }
import ./views/desk_view { Desk }
import ./views/envelope { InkFilters }
import ./views/help { Help }
import ./views/orders { Orders }
import ./views/streets { Streets }

table Screen | title: Str {
  desk       | "Desk"
  streets    | "Streets"
  orders     | "Forwarding"
  write      | "Write a letter"
}

view Page() {
  var screen = Screen.desk
  var shows_help = false
  var listener = shortcuts.Listener()
  live keys = commands_for(desk.shift)
  live enter = enter_key()

  fn press(key: KeyEvent) {
    @enter.notice_tab(key)

    // The clerk mustn't answer a question that's out of sight.
    if @screen != :desk { return }
    if not @enter.take_for_desk(key) { return }

    // The clerk mustn't answer a question that a held key has just brought up.
    if key.repeat { return }
    if @listener.press(key, @keys) is some(action) { run(action) }
  }

  fn post(letter: Letter) {
    desk.add(letter)
    @screen = :desk
  }

  <div class="office" on.keydown={press(event)}>
    <header class="masthead">
      <hgroup>
        <h1>"Where Does This Letter Go"</h1>
        <p>"Tidewell sorting office, 1962. These are the letters that beat the machine."</p>
      </hgroup>
      <tabs.Tabs
        id="screens"
        aria-label="Screens"
        items={Screen.all}
        selected={@screen}
        on.select={@screen = value}
      >
        view label(tab) { {tab.title} }
      </tabs.Tabs>
      <button class="icon ghost" aria-label="How it works" on.click={@shows_help = true}>
        <Icon name={icons.circle_help}/>
      </button>
    </header>
    <main>
      <tabs.Panel id="screens" class="stack" tabindex="-1">
        match @screen {
          :desk => <Desk/>
          :streets => <Streets/>
          :orders => <Orders/>
          :write => <Composer on.post={post(value)}/>
        }
      </tabs.Panel>
    </main>
    if @shows_help {
      <Help
        keys={@keys}
        on.close={@shows_help = false}
        on.restart={(@shows_help, @screen) = (false, :desk)}
      />
    }
    <dialog.ConfirmDialog/>
    <InkFilters/>
  </div>
}
