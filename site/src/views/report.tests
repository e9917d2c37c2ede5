import test_tabs { css, open_tab }
import ../clerk { counts, press_each, sort_up_to, title }

with test_tabs

test "the report adds up a perfect bag" {
  tab = open_tab("/")
  sort_up_to(tab, 13)
  expect tab.texts(css(".summary h2")) == ["12 of 12 went to the right place"]
  expect tab.texts(css(".summary dd")) == ["4", "3", "10"]
  expect tab.count(css(".mistake")) == 0
  expect tab.is_visible("Every carrier is home in time for tea.")
}

test "the report shows each mistake, and where the letter belonged" {
  tab = open_tab("/")
  press_each(
    tab,
    "a enter enter r enter enter b enter b enter r enter b enter enter x b enter enter b a enter",
  )
  expect tab.texts(css(".summary h2")) == ["10 of 12 went to the right place"]
  expect tab.texts(css(".mistake")) == [
    "Edith Crane", "14 Mill Lane (Wren)", "Lark", "Wrong tray",
    "Dr Wynn Hale", "34 High Street (Robin)", "Returns", "Returned needlessly",
  ]
  tab.click("Undo")
  expect title(tab) == "Who is it for?"
}

test "the report adds up a bag that was all returned" {
  tab = open_tab("/")
  for _ in 0..12 { press_each(tab, "r enter") }
  expect tab.texts(css(".summary h2")) == ["1 of 12 went to the right place"]
  expect tab.texts(css(".summary dd")) == ["0", "0", "12"]
  expect tab.is_visible("The postmaster would like a word.")
}

test "the report forgives one mistake" {
  tab = open_tab("/")
  press_each(tab, "a enter")
  sort_up_to(tab, 13, from: 2)
  expect tab.texts(css(".summary h2")) == ["11 of 12 went to the right place"]
  expect tab.is_visible("One letter will be a day late. It happens to the best of clerks.")
}

test "the next bag opens only when it's asked for, with empty trays" {
  tab = open_tab("/")
  tab.press("n")
  sort_up_to(tab, 13)
  press_each(tab, "enter enter")
  expect tab.is_visible("The carriers are back from bag 1")
  tab.press("n")
  expect tab.texts(css(".bag .plate")) == ["Left in bag 2 14"] and tab.is_disabled("Undo")
  expect counts(tab).words().list().sum(count => count.to_int() else 0) <= 15
}
