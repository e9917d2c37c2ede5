import test_tabs { css, open_tab }
import ./clerk {
  choices, counts, explanation, labels, open_with, press_each, sort_up_to, title, tray_keys, write,
}
import ./mail/letters { Letter }
import ./mail/shifts { Case }
import ./rules/candidates { Candidate }
import ./rules/helpers { Mistake, blotted, miswritten, untitled }
import ./rules/inquiries { Tray }
import ./town/town

test "the clerk can get a letter out of the wrong carrier's tray, and into the right one"
    with test_tabs {
  tab = open_with("[1]1", "Church Street", "3")
  expect title(tab) == "Routed without asking: Heron" and counts(tab) == "12 0 0 0 1 0 0"
  tab.press("w")
  expect title(tab) == "Which house number is it?" and counts(tab) == "12 0 0 0 0 0 0"
  expect choices(tab) == ["1 or 11", "13–22"]
  tab.press("a")
  expect title(tab) == "That settles it: Wren" and counts(tab) == "12 1 0 0 0 0 0"
  tab.press("u")
  expect title(tab) == "Which house number is it?"
  tab.press("u")
  expect title(tab) == "Routed without asking: Heron" and counts(tab) == "12 0 0 0 1 0 0"
}

test "the clerk can return a letter that's in a route's tray, and take that back" with test_tabs {
  tab = open_with("11", "Church Street", "3")
  expect title(tab) == "Routed without asking: Wren" and counts(tab) == "12 1 0 0 0 0 0"
  tab.press("w")
  expect title(tab) == "Routed without asking: Wren" and not tab.is_visible("Look wider")
  tab.press("r")
  tab.reload()
  expect title(tab) == "Returned to sender" and counts(tab) == "12 0 0 0 0 0 1"
  tab.press("u")
  expect title(tab) == "Routed without asking: Wren" and counts(tab) == "12 1 0 0 0 0 0"
}

test "a wider search is made only once, and a reload keeps it" with test_tabs {
  tab = open_with("5", "Mill [Road]", "1")
  expect title(tab) == "Routed without asking: Wren" and tab.is_visible("Look wider")
  tab.click("Look wider")
  expect title(tab) == "Which street is it?" and choices(tab) == ["Mill Lane", "Mill Road"]
  expect tab.texts(css(".map-frame figcaption > span"))
    == ["Wren 4–6 Mill Lane", "Heron 5 Mill Road"]
  press_each(tab, "b w")
  tab.reload()
  expect counts(tab) == "12 0 0 0 1 0 0" and not tab.is_visible("Look wider")
  expect explanation(tab)
    == "It goes to 5 Mill Road, assuming that the zone is wrong. The search was widened to every door within one mistake."
}

test "a wider search forwards a letter, but only within the order's dates" with test_tabs {
  tab = open_with("7", "Pea[r] Row", "3", name: "Ida Pell")
  expect title(tab) == "Routed without asking: Heron"
  tab.press("w")
  tab.click(css(".choice", showing: "Pear Row"))
  expect title(tab) == "That settles it: Gull"
  expect labels(tab) == ["Forward to 9 Rope Walk"]

  tab.click("Write a letter")
  tab.type("Posted on", "01")
  tab.type("Month", "September")
  tab.click("Put it on the desk")
  tab.press("w")
  tab.click(css(".choice", showing: "Pear Row"))
  expect title(tab) == "That settles it: Wren" and labels(tab).is_empty()
}

test "a wider search that stays on one route leaves the letter there, and says so" with test_tabs {
  tab = open_with("5", "Beacon Road", "4")
  expect title(tab) == "Routed without asking: Gull"
  tab.click("Look wider")
  expect title(tab) == "That settles it: Gull" and counts(tab) == "12 0 0 0 0 1 0"
  expect tab.texts(css(".map-frame figcaption > span")) == ["Gull 4–6 Beacon Road"]
  expect explanation(tab).ends_with("The search was widened to every door within one mistake.")
  tab.press("enter")
  expect title(tab) == "Which street is it?"
}

test "there's no wider search if no door fits exactly, or the letter is returned" with test_tabs {
  tab = open_with("5", "Bell Street", "4")
  expect choices(tab) == ["5 Bell Street", "5 Well Street"] and not tab.is_visible("Look wider")
  press_each(tab, "a enter")
  expect tab.is_visible("Look wider")
  press_each(tab, "r w")
  expect title(tab) == "Returned to sender" and not tab.is_visible("Look wider")
}

test "a tray key settles a letter once, if it can go that way, and U takes it back" with test_tabs {
  tab = open_with("5", "Mill [Road]", "")
  tab.press("2")
  expect title(tab) == "Which street is it?" and tray_keys(tab) == ["1 Wren", "4 Heron"]
  tab.press("4")
  expect title(tab) == "Your choice: Heron" and explanation(tab) == "It goes to 5 Mill Road."
  expect tray_keys(tab).is_empty()
  tab.press("1")
  expect title(tab) == "Your choice: Heron" and counts(tab) == "12 0 0 0 1 0 0"
  tab.press("u")
  expect title(tab) == "Which street is it?" and counts(tab) == "12 0 0 0 0 0 0"
}

test "a tray key outlasts a reload, and is one answer in the report" with test_tabs {
  tab = open_with("1[8]", "[High] Street", "")
  expect tray_keys(tab) == ["1 Wren", "3 Robin", "4 Heron", "5 Gull"]
  tab.press("3")
  tab.reload()
  expect title(tab) == "Your choice: Robin" and explanation(tab) == "It goes to 18 High Street."

  // The first bag alone has 4 unasked, 3 forwarded and 10 answers.
  tab.press("enter")
  sort_up_to(tab, 13)
  expect tab.texts(css(".summary dd")) == ["4", "3", "11"]
}

test "a tray key that leaves several addresses leaves the door to the carrier" with test_tabs {
  tab = open_with("1[8]", "[High] Street", "")
  tab.press("5")
  expect title(tab) == "Your choice: Gull" and labels(tab).is_empty()
  expect explanation(tab)
    == "All 3 possible addresses are on this route, so its carrier can find the door."
  expect tab.texts(css(".map-frame figcaption > span")) == ["Gull 10–12 Well Street"]
  expect tab.count(css(".house.lit")) == 3
}

test "earlier answers limit the tray keys" with test_tabs {
  tab = open_with("1[8]", "[High] Street", "")
  tab.click(css(".choice", showing: "High Street"))
  tab.press("5")
  expect title(tab) == "Which house number is it?" and tray_keys(tab) == ["1 Wren", "3 Robin"]
  tab.press("1")
  expect title(tab) == "Your choice: Wren" and explanation(tab).starts_with("All 9 possible")
  tab.press("u")
  expect title(tab) == "Which house number is it?"
}

test "a tray key that leaves just a forwarded address gives its label" with test_tabs {
  tab = open_with("[7]", "Pear Row", "1", name: "Ida Pell")
  tab.press("5")
  expect title(tab) == "Your choice: Gull" and labels(tab) == ["Forward to 9 Rope Walk"]
  press_each(tab, "u 1")
  expect title(tab) == "Your choice: Wren" and labels(tab).is_empty()
  expect explanation(tab)
    == "All 8 possible addresses are on this route, so its carrier can find the door."
}

test "a tray key gets no label for a name that's smudged or fits two people" with test_tabs {
  tab = open_with("7", "Pear Row", "1", name: each("[Ida] Pell", "I. Pell"))
  tab.press("5")
  expect tray_keys(tab) == ["1 Wren"] and counts(tab) == "12 0 0 0 0 0 0"
  tab.press("1")
  expect title(tab) == "Your choice: Wren" and labels(tab).is_empty()
}

test "a routed letter takes a tray key only after W, and R still returns it" with test_tabs {
  tab = open_with("17", "High Street", "1")
  tab.press("3")
  expect title(tab) == "Routed without asking: Wren" and tray_keys(tab).is_empty()
  press_each(tab, "w 3")
  expect title(tab) == "Your choice: Robin"
  expect explanation(tab)
    .starts_with("It goes to 18 High Street, assuming that the number is one out.")
  press_each(tab, "r 1 3")
  expect title(tab) == "Returned to sender" and counts(tab) == "12 0 0 0 0 0 1"
}

test "W starts a letter afresh after a tray key" with test_tabs {
  tab = open_with("5", "Mill [Road]", "")
  press_each(tab, "4 w")
  expect title(tab) == "Which street is it?" and counts(tab) == "12 0 0 0 0 0 0"
  expect tray_keys(tab) == ["1 Wren", "2 Lark", "4 Heron"]
}

test "a letter with nowhere to go takes no tray key" with test_tabs {
  tab = open_with("88", "Quay Side", "4")
  press_each(tab, "1 2 3 4 5")
  expect title(tab) == "There's nowhere to deliver this" and tray_keys(tab).is_empty()
  expect counts(tab) == "12 0 0 0 0 0 0" and tab.is_disabled("Undo")
}

test "each tray key and its button fill their own tray" with test_tabs {
  (key, route, filled) = each(
    ("1", "Wren", "12 1 0 0 0 0 0"),
    ("2", "Lark", "12 0 1 0 0 0 0"),
    ("3", "Robin", "12 0 0 1 0 0 0"),
    ("4", "Heron", "12 0 0 0 1 0 0"),
    ("5", "Gull", "12 0 0 0 0 1 0"),
  )

  tab = open_with("1", "", "")
  tab.press(key)
  expect title(tab) == "Your choice: {route}" and counts(tab) == filled
  tab.press("u")
  tab.click("{key} {route}")
  expect title(tab) == "Your choice: {route}" and counts(tab) == filled
}

test "tray keys do nothing behind a dialog or another tab" with test_tabs {
  tab = open_tab("/")
  for opener in ["How it works", "Wren, 0 letters"] {
    tab.click(opener)
    press_each(tab, "1 escape")
  }

  for screen in ["Streets", "Forwarding", "Write a letter"] {
    tab.click(screen)
    tab.press("1")
  }

  tab.click("Desk")
  expect title(tab) == "Which street is it?"
  tab.press("1")
  expect title(tab) == "Your choice: Wren"
}

test "U follows the order of the letters, and not of the answers" with test_tabs {
  tab = open_tab("/")
  tab.press("x")
  write(tab, "Kit Lowe", "5", "Mill [Road]", "")
  tab.type("Posted on", "08")
  tab.click("Put it on the desk")
  press_each(tab, "4 enter")
  expect title(tab) == "Which zone is it?"
  tab.press("u")
  expect title(tab) == "Which street is it?" and counts(tab) == "11 0 0 0 1 0 0"
  tab.press("u")
  expect title(tab) == "Which street is it?" and counts(tab) == "12 0 0 0 0 0 0"
  expect choices(tab) == ["Mill Lane", "Mill Road"]
}

// Whether the keys that work at the desk lead to this tray. The clerk picks only a choice that has
// the place where the letter belongs, never gives up on a question, and uses no tray key.
fn can_reach(shift: Shift, tray: Tray, right: Candidate) -> Bool {
  inquiry = shift.cases[0].inquiry
  if inquiry.tray() == tray { return true }
  commands_for(shift).any(command => {
    :reply(reply) = command.id else return false
    if reply is :cannot_read | :throw(_) { return false }
    if reply is :choose(position)
        and not prompt_for(inquiry).choices[position].candidates.has(right) {
      return false
    }

    var next = copy shift
    next.reply(reply)
    can_reach(next, tray, right)
  })
}

test "after any one mistake, under any smudges, the keys lead to the right tray, and to returns" (
  pick: u16,
  is_for_mover: Bool,
  mistake: Mistake,
  masks: (u8, u16, u8),
) {
  order = town.directory.orders[pick % town.directory.orders.size]
  door = if is_for_mover { order.from } else { town.doors[pick % town.doors.size] }
  (number, street, zone) = miswritten(door, mistake)
  letter = Letter {
    name: if is_for_mover { untitled(order.person) } else { "Kit Lowe" },
    number: blotted(number, masks.0),
    street: blotted(street, masks.1),
    zone: blotted(zone, masks.2),
    day: "{order.last_day.day}",
    month: order.last_day.month,
  }

  right = Candidate { door, order: if is_for_mover { order } else { none } }
  shift = Shift([Case(letter)])
  expect can_reach(shift, :route(right.route()), right)
  expect can_reach(shift, :returns, right)
}
