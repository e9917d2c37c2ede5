// Who gets Enter while a button has the focus. It's the button's only if the clerk came to it by
// the keyboard. Otherwise it's the desk's, so that Enter never repeats a click.

pub helper enter_key() {
  // A click leaves the focus on its button, and a dialog gives it back there. `:focus-visible`
  // can't tell that from Tab, since any key turns it on.
  var is_focus_from_pointer = false

  // A handler on the page wouldn't hear a press that's inside a dialog.
  task notice_pointer {
    loop {
      await Window.wait_for(["pointerdown"])
      @is_focus_from_pointer = true
    }
  }

  // With another key held, Tab switches windows, and leaves the focus where it was.
  pub fn notice_tab(key: KeyEvent) {
    if key.key == "Tab" and not (key.ctrl or key.alt or key.meta) { @is_focus_from_pointer = false }
  }

  // Returns whether the desk may have this key. If it may, no button gets it as well.
  pub fn take_for_desk(key: KeyEvent) -> Bool {
    if key.key != "Enter" or Window.find("button:focus", "id").is_empty() { return true }
    if @is_focus_from_pointer { key.prevent_default() }
    @is_focus_from_pointer
  }
}
