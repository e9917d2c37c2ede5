import json
import test_tabs { BrowserTab, css, open_tab }
import ./clerk { counts, press_each, sort_up_to, title }
import ./mail/saves { Save }
import ./mail/shifts { Shift }

with test_tabs

test "Enter takes the next letter wherever the focus is, unless the keyboard put it on a button" {
  tab = open_tab("/")
  tab.press("b")
  tab.press_in("Undo", "enter")
  expect title(tab) == "Which street is it?"
  tab.press("b")
  tab.click(css(".blotter"))
  tab.press("enter")
  expect title(tab) == "Routed without asking: Robin"
  tab.click(css(".map"))
  tab.press("enter")
  expect title(tab) == "Which house number is it?"
}

// In the first bag, these are on the slip for Arthur Bloom's letter and for Dr Wynn Hale's.
const second_title = "Routed without asking: Robin"
const third_title = "Which house number is it?"

fn tab_to(tab: BrowserTab, button: Str) {
  for _ in 0..20 {
    tab.press("tab")
    if tab.is_focused(button) { return }
  }

  panic("Tab doesn't reach the button")
}

test "Enter doesn't repeat a click on Undo" {
  tab = open_tab("/")
  press_each(tab, "b enter r")
  tab.click("Undo")
  tab.press("enter")
  expect title(tab) == third_title and counts(tab) == "9 1 0 1 0 0 0"
  tab.press("a")
  tab.click("Undo")
  tab.press("enter")
  expect title(tab) == third_title and counts(tab) == "9 1 0 1 0 0 0"
}

test "Enter takes the next letter after a zoom, or a look in the directory" {
  tab = open_tab("/")
  tab.press("b")
  for button in each("Zoom in", "Zoom in,Zoom out", "Streets,Desk").split(',') { tab.click(button) }
  tab.press("enter")
  expect title(tab) == second_title
}

test "Enter takes the next letter after a look in a tray or the help, however that's closed" {
  tab = open_tab("/")
  tab.press("b")
  tab.click(each("Wren, 1 letter", "How it works"))
  match each("escape", "enter", "tab escape", "") {
    "" => tab.click("Close")
    keys => press_each(tab, keys)
  }

  expect title(tab) == "That settles it: Wren" and tab.count(css("dialog")) == 0
  tab.press("enter")
  expect title(tab) == second_title and tab.count(css("dialog")) == 0
}

test "a button that's reached with Tab takes Enter, even after a click elsewhere" {
  tab = open_tab("/")
  tab.press("b")
  if each(false, true) { tab.click("Zoom in") }
  tab_to(tab, "Return to sender")
  tab.press("enter")
  expect title(tab) == "Returned to sender" and counts(tab) == "11 0 0 0 0 0 1"
}

test "a click in a dialog gives Enter back to the desk, though Tab led to the dialog" {
  tab = open_tab("/")
  tab.press("b")
  tab_to(tab, "Wren, 1 letter")
  tab.press("enter")
  tab.click("Close")
  tab.press("enter")
  expect title(tab) == second_title and tab.count(css("dialog")) == 0
}

test "switching windows doesn't count as reaching a button with Tab" {
  tab = open_tab("/")
  press_each(tab, "b enter r")
  tab.click("Undo")
  tab.press(each("alt+tab", "ctrl+tab", "meta+tab"))
  tab.press("enter")
  expect title(tab) == third_title
}

fn saved_text(tab: BrowserTab) -> Text {
  tab.stored(:local, "shift") else panic("nothing was saved")
}

fn saved_shift(tab: BrowserTab) -> Shift { json.decode<Save>(saved_text(tab)).resume() }

// Tab finds the controls, so one that's added later is tried too.
test "after a click or a tap on any control, Enter only moves on from a letter that has a tray" {
  set_time_limit(240s)
  tab = open_tab("/")

  // The letter is in a tray, is offered, or has two questions to come. Each has answers to undo.
  (number, keys, by_finger) = each((2, "w", false), (5, "", false), (12, "", false), (2, "w", true))
  sort_up_to(tab, number)
  press_each(tab, keys)
  start = saved_text(tab)
  for stops in 1..40 {
    tab.store(:local, "shift", start)
    tab.reload()
    tab.focus("Desk")
    for _ in 0..stops { tab.press("tab") }
    is_last = tab.is_focused(css(".tray.tray-returns"))
    if by_finger { tab.tap(css(":focus")) } else { tab.click(css(":focus")) }
    if tab.count(css("dialog")) > 0 { tab.press("escape") }

    var expected = saved_shift(tab)
    expected.take_next()
    tab.key_down("enter")
    expect saved_shift(tab) == expected and tab.count(css("dialog")) == 0
    tab.key_repeat("enter")
    tab.key_up("enter")
    expect saved_shift(tab) == expected and tab.count(css("dialog")) == 0
    if is_last { return }
  }

  panic("Tab doesn't reach the last tray")
}
