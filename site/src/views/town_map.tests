import test_tabs { css, open_tab }
import ../clerk { sort_up_to }

with test_tabs

test "the map lights the candidates, and pins each answer" {
  tab = open_tab("/")
  sort_up_to(tab, 3)
  expect tab.texts(css(".house.lit")) == ["4", "14", "24", "34", "44", "54", "64"]
  expect tab.count(css(".house.lit[data-address$='High Street']")) == 7
  expect tab.texts(css(".pin[data-address='34 High Street']")) == ["B"]
  expect tab.texts(css(".pin")) == ["A", "B", "C"]
  expect tab.texts(css(".map-frame figcaption > span"))
    == ["Wren 4 or 14 High Street", "Lark 54 or 64 High Street", "Robin 24, 34 or 44 High Street"]
  tab.press("b")
  expect tab.texts(css(".house.lit.tray-robin")) == ["24", "34", "44"]
  expect tab.count(css(".house.lit")) == 3 and tab.count(css(".pin")) == 0
}

test "the map shows a forwarded letter going to its new door" {
  tab = open_tab("/")
  sort_up_to(tab, 4)
  expect tab.attribute(css(".house.lit"), "data-address") == "9 Rope Walk"
  expect tab.attribute(css(".pin"), "data-address") == "9 Rope Walk"
  expect tab.count(css(".move")) == 1
}

test "an answer that would forward the letter is pinned at the new door, and the old one is circled" {
  tab = open_tab("/")
  sort_up_to(tab, 6)
  expect tab.texts(css(".pin[data-address='12 Hill Lane']")) == ["A"]
  expect tab.texts(css(".pin[data-address='21 Quay Side']")) == ["B"]
  (x, y) = (tab.attribute(css(".move circle"), "cx"), tab.attribute(css(".move circle"), "cy"))
  old_door = tab.attribute(css(".house[data-address='21 Quay Side']"), "transform")
  expect old_door == "translate({x else ""} {y else ""})"
}
