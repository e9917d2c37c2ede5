import test_tabs { BrowserTab, css, open_tab }
import ../clerk {
  choices, counts, explanation, labels, open_with, press_each, sort_up_to, title, write,
}

with test_tabs

fn forecast(tab: BrowserTab) -> Text { tab.texts(css(".forecast strong")).join("") }

test "a written letter goes on the desk, ahead of the one that was waiting" {
  tab = open_tab("/")
  write(tab, "Zoë", "3", " ?ell  street", "")
  expect forecast(tab) == "Which street is it?"
  tab.press_in("Zone", "enter")
  expect choices(tab) == ["Bell Street", "Well Street"] and counts(tab) == "12 0 0 0 0 0 0"
  press_each(tab, "b enter")
  expect choices(tab) == ["Hill Lane", "Mill Lane"] and counts(tab) == "11 0 0 0 0 1 0"
}

test "the forecast follows the name and the postmark" {
  tab = open_tab("/")
  write(tab, "ida pell", "7", "Pear Row", "1")
  expect forecast(tab) == "Routed without asking: Gull"
  tab.type("Month", "September")
  expect forecast(tab) == "Routed without asking: Wren"
  tab.type("Month", "August")
  tab.type("Posted on", "31")
  expect forecast(tab) == "Routed without asking: Gull"
  tab.type("Name", " ")
  expect forecast(tab) == "Routed without asking: Wren"
}

test "a letter needs some address and a real postmark" {
  tab = open_tab("/")
  write(tab, "Kit", "", "[]", "2")
  expect tab.is_visible("Give it at least a number or a street.")
    and tab.is_disabled("Put it on the desk")
  tab.type("Number", ",")
  expect tab.is_disabled("Put it on the desk")
  tab.type("Number", "5")
  tab.type("Posted on", "31")
  tab.press_in("Posted on", "enter")
  expect tab.is_visible("June has no such day.")
  tab.click("Desk")
  expect counts(tab) == "11 0 0 0 0 0 0"
}

test "a smear doesn't get an impossible postmark past the form" {
  tab = open_tab("/")
  write(tab, "Tom Ashby", "21", "Quay Side", "4")
  tab.type("Posted on", "[3]1")
  expect tab.is_disabled("Put it on the desk") and tab.is_visible("June has no such day.")
}

test "a postmark is taken just when it's a day of its month, however it's smeared" {
  (month, length) = each((1, 31), (2, 28), (6, 30))
  for day in 0..=99 {
    (tens, units) = (day / 10, day % 10)
    for ink in ["{day}", "[{day}]", "[{tens}]{units}", "{tens}[{units}]"] {
      letter = Letter { ..letter_from(:muddled), day: ink, month }
      expect (problem_with(letter) is none) == (1 <= day <= length)
    }
  }
}

test "a draft lasts while the directory is open" {
  tab = open_tab("/")
  write(tab, "Kit", "5", "Rope", "")
  tab.click("Forwarding")
  tab.click("Write a letter")
  expect tab.value("Street") == "Rope"
}

test "a letter with no name is for the occupier, and outlasts a reload, though the draft doesn't" {
  tab = open_with("7", "Pear Row", "1", name: "")
  for _ in 0..2 {
    expect tab.texts(css("samp")) == ["The Occupier · 7 Pear Row · Tidewell 1 · 08 Jun"]
    expect title(tab) == "Routed without asking: Wren" and labels(tab).is_empty()
    tab.reload()
  }

  tab.click("Write a letter")
  expect tab.value("Name") == "Joan Rudd"
}

test "each example shows a different kind of trouble" {
  tab = open_tab("/")
  tab.click("Write a letter")
  tab.click("Muddled")
  expect forecast(tab) == "Which did the sender mean?"
  tab.click("Moved away")
  expect forecast(tab) == "Who is it for?"
  tab.click("Left in the rain")
  expect forecast(tab) == "Which zone is it?"
}

test "the report lists a written letter, but doesn't mark it" {
  tab = open_tab("/")
  sort_up_to(tab, 13)
  write(tab, "Kit", "5", "Rope Walk", "4")
  tab.click("Put it on the desk")
  expect title(tab) == "Routed without asking: Gull"
  tab.click("Finish the bag")
  expect tab.texts(css(".summary h2")) == ["12 of 12 went to the right place"]
  expect tab.texts(css("tr:last-child td")) == ["Kit", "Not known", "Gull", "Your own letter"]
}

test "no label is shown while it's in doubt whether an order applies" {
  tab = open_tab("/")

  // Leo Varga moved within Robin's route, so the letter is routed with the name still unread.
  write(tab, "[Leo] Varga", "6", "Market Street", "3")
  expect forecast(tab) == "Routed without asking: Robin" and labels(tab).is_empty()
  tab.type("Name", "Leo Varga")
  expect labels(tab) == ["Forward to 27 Market Street"]

  // The first of these offers would be forwarded, but it hasn't been picked.
  write(tab, "Ida Pell", "7", "Pear Row", "3")
  expect forecast(tab) == "Which did the sender mean?" and labels(tab).is_empty()
}

test "the report doesn't count a letter as forwarded unless it had a label" {
  tab = open_tab("/")
  sort_up_to(tab, 13)
  write(tab, "[Leo] Varga", "6", "Market Street", "3")
  tab.click("Put it on the desk")
  tab.click("Finish the bag")
  expect tab.texts(css(".summary dd")) == ["5", "3", "10"]
}

test "each key and each button gives its own answer, from the first to the seventeenth" {
  is_by_key = each(true, false)
  tab = open_tab("/")
  write(tab, "Kit", "1", "", "")
  tab.click("Put it on the desk")
  streets = choices(tab)
  expect streets.size == 17
  for position, key in "a b c d e f g h i j k l m n o p q".words().list() {
    if is_by_key { tab.press(key) } else { tab.click(css(".choice", showing: streets[position])) }
    expect explanation(tab) == "It goes to 1 {streets[position]}."
    tab.press("u")
  }
}
