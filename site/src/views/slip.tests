import test_tabs { css, open_tab }
import ../clerk {
  choices, counts, explanation, labels, open_with, press_each, sort_up_to, title, tray_keys,
}

with test_tabs

test "the first letter is settled by one key" {
  tab = open_tab("/")
  expect tab.texts(css("samp")) == ["Edith Crane · 1? ??ll Lane · Tidewell ? · 04 Jun"]
  expect title(tab) == "Which street is it?"
  expect explanation(tab) == "20 addresses are possible, on 2 routes. This one answer settles it."
  expect choices(tab) == ["Hill Lane", "Mill Lane"]
  expect tab.texts(css(".choice .route-badge")) == ["Lark", "Wren"]
  tab.press("b")
  expect title(tab) == "That settles it: Wren"
  expect explanation(tab)
    == "All 10 possible addresses are on this route, so its carrier can find the door."
  expect tab.is_focused("Next letter")
}

test "the mouse does all that the keys do" {
  tab = open_tab("/")
  tab.click("Can't tell")
  expect title(tab) == "Which zone is it?"
  tab.click("Return to sender")
  expect title(tab) == "Returned to sender"
  tab.click("Undo")
  tab.click(css(".choice", showing: "Zone 1"))
  tab.click("Next letter")
  expect title(tab) == "Routed without asking: Robin"
}

test "a double click answers only one question" {
  tab = open_tab("/")
  sort_up_to(tab, 12)
  tab.double_click(css(".choice", showing: "Mill Lane"))
  expect title(tab) == "Who is it for?"
}

test "a double click gives up on only one question, and takes only one letter" {
  tab = open_tab("/")
  tab.double_click("Can't tell")
  expect title(tab) == "Which zone is it?"
  tab.press("a")
  tab.double_click("Next letter")
  expect title(tab) == "Routed without asking: Robin"
}

test "Return to sender stands out only when the letter has nowhere to go" {
  tab = open_tab("/")
  expect tab.count(css(".slip .primary")) == 0
  sort_up_to(tab, 7)
  expect tab.attribute(css(".slip .primary"), "aria-label") == "Return to sender"
}

test "a letter for someone who has moved gets a forwarding label" {
  tab = open_tab("/")
  sort_up_to(tab, 4)
  expect title(tab) == "Routed without asking: Gull"
  expect labels(tab) == ["Forward to 9 Rope Walk"]
  expect explanation(tab)
    == "It's forwarded from 7 Pear Row to 9 Rope Walk. Mrs Ida Pell has an order from 1 May to 31 August."
}

test "a letter for her brother doesn't" {
  tab = open_tab("/")
  sort_up_to(tab, 9)
  expect title(tab) == "Routed without asking: Wren" and labels(tab).is_empty()
  expect explanation(tab)
    == "It goes to 7 Pear Row. Mail for this door is forwarded only for Mrs Ida Pell (1 May to 31 August)."
}

test "the postmark decides whether an order still applies" {
  tab = open_tab("/")
  sort_up_to(tab, 6)
  expect choices(tab) == ["10–14 June", "15–19 June"]
  tab.press("a")
  expect labels(tab) == ["Forward to 12 Hill Lane"]
  press_each(tab, "u b")
  expect title(tab) == "That settles it: Gull" and labels(tab).is_empty()
}

test "a letter with no day is forwarded only by an order that covers its whole month" {
  ida = open_with("7", "Pear Row", "1", name: "Ida Pell", day: "")
  expect title(ida) == "Routed without asking: Gull" and labels(ida) == ["Forward to 9 Rope Walk"]
  may = open_with("21", "Quay Side", "4", name: "Tom Ashby", day: "", month: "May")
  expect title(may) == "Routed without asking: Lark" and labels(may) == ["Forward to 12 Hill Lane"]
  june = open_with("21", "Quay Side", "4", name: "Tom Ashby", day: "")
  expect title(june) == "Deliver it here, or send it back?"
  expect choices(june) == ["21 Quay Side"] and tray_keys(june) == ["5 Gull"]
}

test "an address that contradicts itself gets offers, and one that doesn't exist gets none" {
  tab = open_tab("/")
  sort_up_to(tab, 5)
  expect choices(tab) == ["6 Mill Lane", "6 Mill Road"]
  press_each(tab, "b")
  expect explanation(tab) == "It goes to 6 Mill Road, assuming that the street is miswritten."
  press_each(tab, "enter b enter")
  expect choices(tab).is_empty() and explanation(tab) == "Quay Side has only the numbers 1–31 odd."
}

test "more than six addresses are offered by route, and a route's choice names no door" {
  tab = open_with("[7]", "Pea? Row", "")
  press_each(tab, "x x")
  expect choices(tab) == ["Wren", "Heron"]
  expect tab.texts(css(".choice small")) == ["1–9 Pear Row", "1–9 Peat Row"]
  expect tab.count(css(".house.lit")) == 18 and tab.texts(css(".pin")) == ["A", "B"]
  tab.press("b")
  expect title(tab) == "Your choice: Heron" and counts(tab) == "12 0 0 0 1 0 0"
  expect explanation(tab)
    == "All 9 possible addresses are on this route, so its carrier can find the door."
  expect tab.count(css(".house.lit")) == 9 and tab.count(css(".pin")) == 0
}

test "a route with only one of the addresses is offered as that address, with its label" {
  tab = open_with("[7]", "Pea? Row", "", name: "Ida Pell")
  press_each(tab, "x x x")
  expect choices(tab) == ["Wren", "Heron", "7 Pear Row"]
  expect tab.texts(css(".choice small"))
    == ["1–6, 8 or 9 Pear Row", "1–9 Peat Row", "Zone 1. Forwarded to 9 Rope Walk"]
  tab.press("c")
  expect title(tab) == "Your choice: Gull" and counts(tab) == "12 0 0 0 0 1 0"
  expect labels(tab) == ["Forward to 9 Rope Walk"]
}

test "a letter that's returned from a tray loses its label, and isn't reported as unasked" {
  tab = open_tab("/")
  sort_up_to(tab, 4)
  tab.click("Return to sender")
  expect counts(tab) == "8 1 0 2 0 0 1" and labels(tab).is_empty()
  expect not tab.is_visible("Return to sender")
  press_each(tab, "r enter b r enter b enter r enter b enter enter x b enter enter b a enter")
  expect tab.texts(css(".summary dd")) == ["3", "2", "12"] and counts(tab) == "0 2 1 2 1 3 3"
}

test "all five tray buttons fit on a phone, below the answers, and show their digits" {
  tab = open_with("1", "", "")
  tab.resize(each(340, 390), 800)
  (slip, answers) = (tab.bounding_box(css(".slip")), tab.bounding_box(css(".choices")))
  buttons = tab.bounding_boxes(css(".tray-keys button"))
  expect buttons.size == 5 and tab.texts(css(".tray-keys kbd")) == ["1", "2", "3", "4", "5"]
  expect buttons.all(
    it => it.y > answers.y + answers.height and it.x + it.width < slip.x + slip.width
  )
  expect not tab.overflows_horizontally(css("html"))
}
