import test_tabs { css, open_tab }
import ./clerk { choices, labels, press_each, sort_up_to, title }

with test_tabs

test "the example in README.md runs as it's shown" {
  tab = open_tab("/")
  for (name, before, answer, after) in [
    ("Edith Crane", "Which street is it?", "Mill Lane", "That settles it: Wren"),
    ("Arthur Bloom", "Routed without asking: Robin", "", ""),
    ("Dr Wynn Hale", "Which house number is it?", "24, 34 or 44", "That settles it: Robin"),
    ("Ida Pell", "Routed without asking: Gull", "", ""),
    ("Ruth Tanner", "Which did the sender mean?", "6 Mill Road", "Your choice: Heron"),
  ] {
    expect tab.has_text(css("samp"), name) and title(tab) == before
    expect labels(tab).has("Forward to 9 Rope Walk") == (name == "Ida Pell")
    if not answer.is_empty() {
      expect choices(tab)[1] == answer
      tab.press("b")
      expect title(tab) == after
    }

    tab.press("enter")
  }
}

test "keys that don't apply do nothing" {
  tab = open_tab("/")
  press_each(tab, "enter c z u")
  expect title(tab) == "Which street is it?" and tab.is_disabled("Undo")
  press_each(tab, "b a x")
  expect title(tab) == "That settles it: Wren"
}

test "keys don't answer a question that's out of sight" {
  tab = open_tab("/")
  tab.click("Forwarding")
  press_each(tab, "a r")
  tab.click("Desk")
  expect title(tab) == "Which street is it?"
  tab.press("b")
  expect title(tab) == "That settles it: Wren"
}

test "a key that's held down answers only one question" {
  tab = open_tab("/")
  sort_up_to(tab, 12)
  tab.key_down("b")
  tab.key_repeat("b")
  expect title(tab) == "Who is it for?"
}

test "every screen fits a small phone" {
  tab = open_tab("/")
  tab.resize(340, 700)
  for screen in ["Streets", "Forwarding", "Write a letter", "Desk"] {
    tab.click(screen)
    expect not tab.overflows_horizontally(css("html"))
  }
}

test "no run of clicks and typing breaks the page" {
  set_time_limit(120s)
  open_tab("/").run_random_steps(80)
}
