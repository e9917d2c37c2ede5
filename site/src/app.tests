import test_tabs { css, open_tab, wait }
import ./clerk { choices, counts, explanation, press_each, sort_up_to, title }

with test_tabs

test "an envelope is described to someone who can't see it" {
  tab = open_tab("/")
  expect tab.attribute(css(".envelope"), "aria-label")
    == "To Edith Crane, 14 Mill Lane, Tidewell ?. Postmarked on day 04."
}

test "the first letter is settled by one key" {
  tab = open_tab("/")
  expect tab.texts(css("samp")) == ["Edith Crane · 1? ??ll Lane · Tidewell ? · 04 Jun"]
  expect title(tab) == "Which street is it?"
  expect explanation(tab) == "20 addresses are possible, on 2 routes. This one answer settles it."
  expect choices(tab) == ["Hill Lane", "Mill Lane"]
  expect tab.texts(css(".choice .route-badge")) == ["Lark", "Wren"]
  tab.press("b")
  expect title(tab) == "That settles it: Wren"
  expect explanation(tab)
    == "All 10 possible addresses are on this route, so its carrier can find the door."
  expect tab.is_focused("Next letter")
}

test "the mouse does all that the keys do" {
  tab = open_tab("/")
  tab.click("Can't tell")
  expect title(tab) == "Which zone is it?"
  tab.click("Return to sender")
  expect title(tab) == "Returned to sender"
  tab.click("Undo")
  tab.click(css(".choice", showing: "Zone 1"))
  tab.click("Next letter")
  expect title(tab) == "Routed without asking: Robin"
}

test "keys that don't apply do nothing" {
  tab = open_tab("/")
  press_each(tab, "enter c z u")
  expect title(tab) == "Which street is it?" and tab.is_disabled("Undo")
  press_each(tab, "b a r x")
  expect title(tab) == "That settles it: Wren"
}

test "a double click answers only one question" {
  tab = open_tab("/")
  sort_up_to(tab, 12)
  tab.double_click(css(".choice", showing: "Mill Lane"))
  expect title(tab) == "Who is it for?"
}

test "a letter for someone who has moved gets a forwarding label" {
  tab = open_tab("/")
  sort_up_to(tab, 4)
  expect title(tab) == "Routed without asking: Gull"
  expect tab.texts(css(".forwarding-label")) == ["Forward to 9 Rope Walk"]
  expect explanation(tab)
    == "It's forwarded from 7 Pear Row to 9 Rope Walk. Ida Pell has an order from 1 May to 31 August."
}

test "a letter for her brother doesn't" {
  tab = open_tab("/")
  sort_up_to(tab, 9)
  expect title(tab) == "Routed without asking: Wren" and tab.count(css(".forwarding-label")) == 0
  expect explanation(tab)
    == "It goes to 7 Pear Row. Mail for this door is forwarded only for Ida Pell (1 May to 31 August)."
}

test "the postmark decides whether an order still applies" {
  tab = open_tab("/")
  sort_up_to(tab, 6)
  expect choices(tab) == ["10–14 June", "15–19 June"]
  tab.press("a")
  expect tab.texts(css(".forwarding-label")) == ["Forward to 12 Hill Lane"]
  press_each(tab, "u b")
  expect title(tab) == "That settles it: Gull" and tab.count(css(".forwarding-label")) == 0
}

test "an address that contradicts itself gets offers, and one that doesn't exist gets none" {
  tab = open_tab("/")
  sort_up_to(tab, 5)
  expect choices(tab) == ["6 Mill Lane", "6 Mill Road"]
  press_each(tab, "b")
  expect explanation(tab) == "It goes to 6 Mill Road, assuming that the street is miswritten."
  press_each(tab, "enter b enter")
  expect choices(tab).is_empty() and explanation(tab) == "Quay Side has only the numbers 1–31 odd."
}

test "the map lights the candidates, and pins each answer" {
  tab = open_tab("/")
  sort_up_to(tab, 3)
  expect tab.texts(css(".house.lit")) == ["14", "24", "34", "44", "54", "64"]
  expect tab.count(css(".house.lit[data-address$='High Street']")) == 6
  expect tab.texts(css(".pin[data-address='34 High Street']")) == ["B"]
  expect tab.texts(css(".pin")) == ["A", "B", "C"]
  expect tab.texts(css(".map-frame figcaption > span"))
    == ["Wren 14 High Street", "Lark 54 or 64 High Street", "Robin 24, 34 or 44 High Street"]
  tab.press("b")
  expect tab.texts(css(".house.lit.tray-robin")) == ["24", "34", "44"]
  expect tab.count(css(".house.lit")) == 3 and tab.count(css(".pin")) == 0
}

test "the map shows a forwarded letter going to its new door" {
  tab = open_tab("/")
  sort_up_to(tab, 4)
  expect tab.attribute(css(".house.lit"), "data-address") == "9 Rope Walk"
  expect tab.attribute(css(".pin"), "data-address") == "9 Rope Walk"
  expect tab.count(css(".move")) == 1
}

test "each letter moves from the bag to one tray, and undo takes it out again" {
  tab = open_tab("/")
  expect counts(tab) == "11 0 0 0 0 0 0"
  tab.press("a")
  expect counts(tab) == "11 0 1 0 0 0 0"
  press_each(tab, "enter")
  expect counts(tab) == "10 0 1 1 0 0 0"
  tab.press("u")
  expect counts(tab) == "11 0 0 0 0 0 0"
  sort_up_to(tab, 13)
  expect counts(tab) == "0 2 1 2 2 4 1"
}

test "a tray opens to show its letters, and keys don't reach the desk meanwhile" {
  tab = open_tab("/")
  sort_up_to(tab, 5)
  tab.click("Robin, 2 letters")
  expect tab.texts(css("dialog li strong"))
    == ["Routed without asking: Robin", "That settles it: Robin"]
  press_each(tab, "a escape")
  expect title(tab) == "Which did the sender mean?"
  tab.click("Returns, 0 letters")
  expect tab.is_visible("No letters have been put here yet.")
}

test "the report adds up a perfect bag" {
  tab = open_tab("/")
  sort_up_to(tab, 13)
  expect tab.texts(css(".summary h2")) == ["12 of 12 went to the right place"]
  expect tab.texts(css(".summary dd")) == ["4", "3", "10"]
  expect tab.count(css(".mistake")) == 0
}

test "the report shows each mistake, and where the letter belonged" {
  tab = open_tab("/")
  press_each(
    tab,
    "a enter enter r enter enter b enter b enter r enter b enter enter x b enter enter b a enter",
  )
  expect tab.texts(css(".summary h2")) == ["10 of 12 went to the right place"]
  expect tab.texts(css(".mistake")) == [
    "Edith Crane", "14 Mill Lane (Wren)", "Lark", "Wrong tray",
    "Dr Wynn Hale", "34 High Street (Robin)", "Returns", "Returned needlessly",
  ]
  tab.click("Undo")
  expect title(tab) == "Who is it for?"
}

test "the next bag opens only when it's asked for, with empty trays" {
  tab = open_tab("/")
  tab.press("n")
  sort_up_to(tab, 13)
  press_each(tab, "enter enter")
  expect tab.is_visible("The carriers are back from bag 1")
  tab.press("n")
  expect tab.texts(css(".bag .plate")) == ["Left in bag 2 11"] and tab.is_disabled("Undo")
  expect counts(tab).words().list().sum(count => count.to_int() else 0) <= 12
}

test "a reload keeps a half-answered letter, the trays and undo" {
  tab = open_tab("/")
  sort_up_to(tab, 12)
  tab.press("b")
  tab.reload()
  expect title(tab) == "Who is it for?" and counts(tab) == "0 2 1 2 1 4 1"
  tab.press("u")
  expect title(tab) == "Which street is it?"
}

test "two tabs share one desk" {
  (first, second) = (open_tab("/"), open_tab("/"))
  first.press("b")
  second.press("a")
  expect title(second) == "That settles it: Wren"
  second.press("enter")
  expect counts(first) == "10 1 0 1 0 0 0"
}

test "a save that has been tampered with can't skip a letter, and one that's ruined starts afresh" {
  tab = open_tab("/")
  press_each(tab, "x")
  saved = tab.stored(:local, "shift") else panic("nothing was saved")
  expect saved.contains(`"position":0`)
  tab.store(:local, "shift", saved.replace(`"position":0`, `"position":9`))
  tab.reload()
  expect title(tab) == "Which zone is it?"
  tab.store(:local, "shift", "nonsense")
  tab.reload()
  expect title(tab) == "Which street is it?"
}

test "searching the streets lists their stretches and lights their doors" {
  tab = open_tab("/")
  tab.click("Streets")
  expect tab.count(css(".house.lit")) == 380
  tab.type("Search the streets", "quay")
  wait(1s)
  expect tab.texts(css("td"))
    == ["Quay Side", "1–15 odd", "3", "Heron", "Quay Side", "17–31 odd", "4", "Gull"]
  expect tab.count(css(".house.lit")) == 16
}

test "searching the orders lists them and draws each move" {
  tab = open_tab("/")
  tab.click("Forwarding")
  expect tab.count(css(".move")) == 9
  tab.type("Search the orders", "ashby")
  wait(1s)
  expect tab.texts(css("td")) == ["Tom Ashby", "21 Quay Side", "12 Hill Lane", "1 March", "14 June"]
  expect tab.count(css(".move")) == 1
}

test "keys don't answer a question that's out of sight" {
  tab = open_tab("/")
  tab.click("Forwarding")
  press_each(tab, "a r")
  tab.click("Desk")
  expect title(tab) == "Which street is it?"
  tab.press("b")
  expect title(tab) == "That settles it: Wren"
}

test "Enter takes the next letter wherever the focus is, unless it's on another button" {
  tab = open_tab("/")
  tab.press("b")
  tab.press_in("Undo", "enter")
  expect title(tab) == "Which street is it?"
  tab.press("b")
  tab.click(css(".blotter"))
  tab.press("enter")
  expect title(tab) == "Routed without asking: Robin"
  tab.click(css(".map"))
  tab.press("enter")
  expect title(tab) == "Which house number is it?"
}

test "a key that's held down answers only one question" {
  tab = open_tab("/")
  sort_up_to(tab, 12)
  tab.key_down("b")
  tab.key_repeat("b")
  expect title(tab) == "Who is it for?"
}

test "the help lists the keys that work now" {
  tab = open_tab("/")
  tab.click("How it works")
  expect tab.texts(css("dl.shortcuts dt"))
    == ["Hill Lane", "Mill Lane", "Can't tell", "Return to sender"]
}

test "starting again asks first" {
  tab = open_tab("/")
  sort_up_to(tab, 3)
  tab.click("How it works")
  tab.click("Start again from bag 1")
  tab.click("Cancel")
  expect counts(tab) == "9 1 0 1 0 0 0"
  tab.click("Start again from bag 1")
  tab.click("Start again")
  expect counts(tab) == "11 0 0 0 0 0 0" and tab.count(css("dialog")) == 0
}

test "every screen fits a small phone" {
  tab = open_tab("/")
  tab.resize(340, 700)
  for screen in ["Streets", "Forwarding", "Write a letter", "Desk"] {
    tab.click(screen)
    expect not tab.overflows_horizontally(css("html"))
  }
}

test "no run of clicks and typing breaks the page" {
  set_time_limit(120s)
  open_tab("/").run_random_steps(80)
}
