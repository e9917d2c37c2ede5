import test_tabs
import ./clerk { choices, counts, open_with, press_each, title }

test "the clerk can get a letter out of the wrong carrier's tray, and into the right one"
    with test_tabs {
  tab = open_with("[1]1", "Church Street", "3")
  expect title(tab) == "Routed without asking: Heron" and counts(tab) == "12 0 0 0 1 0 0"
  tab.press("w")
  expect title(tab) == "Which house number is it?" and counts(tab) == "12 0 0 0 0 0 0"
  expect choices(tab) == ["1 or 11", "13–22"]
  tab.press("a")
  expect title(tab) == "That settles it: Wren" and counts(tab) == "12 1 0 0 0 0 0"
  tab.press("u")
  expect title(tab) == "Which house number is it?"
  tab.press("u")
  expect title(tab) == "Routed without asking: Heron" and counts(tab) == "12 0 0 0 1 0 0"
}

test "the clerk can return a letter that's in a route's tray, and take that back" with test_tabs {
  tab = open_with("11", "Church Street", "3")
  expect title(tab) == "Routed without asking: Wren" and counts(tab) == "12 1 0 0 0 0 0"
  tab.press("r")
  tab.reload()
  expect title(tab) == "Returned to sender" and counts(tab) == "12 0 0 0 0 0 1"
  tab.press("u")
  expect title(tab) == "Routed without asking: Wren" and counts(tab) == "12 1 0 0 0 0 0"
}
