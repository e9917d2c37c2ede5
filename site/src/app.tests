import test_tabs { css, open_tab }
import ./clerk { press_each, sort_up_to, title }

with test_tabs

test "keys that don't apply do nothing" {
  tab = open_tab("/")
  press_each(tab, "enter c z u")
  expect title(tab) == "Which street is it?" and tab.is_disabled("Undo")
  press_each(tab, "b a x")
  expect title(tab) == "That settles it: Wren"
}

test "keys don't answer a question that's out of sight" {
  tab = open_tab("/")
  tab.click("Forwarding")
  press_each(tab, "a r")
  tab.click("Desk")
  expect title(tab) == "Which street is it?"
  tab.press("b")
  expect title(tab) == "That settles it: Wren"
}

test "a key that's held down answers only one question" {
  tab = open_tab("/")
  sort_up_to(tab, 12)
  tab.key_down("b")
  tab.key_repeat("b")
  expect title(tab) == "Who is it for?"
}

test "every screen fits a small phone" {
  tab = open_tab("/")
  tab.resize(340, 700)
  for screen in ["Streets", "Forwarding", "Write a letter", "Desk"] {
    tab.click(screen)
    expect not tab.overflows_horizontally(css("html"))
  }
}

test "no run of clicks and typing breaks the page" {
  set_time_limit(120s)
  open_tab("/").run_random_steps(80)
}
