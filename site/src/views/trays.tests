import test_tabs { css, open_tab }
import ../clerk { counts, press_each, sort_up_to, title }

with test_tabs

test "each letter moves from the bag to one tray, and undo takes it out again" {
  tab = open_tab("/")
  expect counts(tab) == "11 0 0 0 0 0 0"
  tab.press("a")
  expect counts(tab) == "11 0 1 0 0 0 0"
  press_each(tab, "enter")
  expect counts(tab) == "10 0 1 1 0 0 0"
  tab.press("u")
  expect counts(tab) == "11 0 0 0 0 0 0"
  sort_up_to(tab, 13)
  expect counts(tab) == "0 2 1 2 2 4 1"
  expect tab.count(css(".tray-gull .pile i")) == 4 and tab.count(css(".bag .pile i")) == 0
}

test "each route's tray shows its digit, and a click on it doesn't throw the letter" {
  tab = open_tab("/")
  expect tab.texts(css(".tray kbd")) == ["1", "2", "3", "4", "5"]
  expect tab.texts(css(".tray.tray-heron kbd")) == ["4"]
  tab.click(css(".tray.tray-wren kbd"))
  expect tab.is_visible("The Wren tray") and counts(tab) == "11 0 0 0 0 0 0"
}

test "a tray opens to show its letters, and keys don't reach the desk meanwhile" {
  tab = open_tab("/")
  sort_up_to(tab, 5)
  tab.click("Robin, 2 letters")
  expect tab.texts(css("dialog li strong"))
    == ["Routed without asking: Robin", "That settles it: Robin"]
  press_each(tab, "a escape")
  expect title(tab) == "Which did the sender mean?"
  tab.click("Returns, 0 letters")
  expect tab.is_visible("No letters have been put here yet.")
}
