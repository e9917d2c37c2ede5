import test_tabs { css, open_tab }
import ../clerk { press_each, sort_up_to }

with test_tabs

test "an envelope is described to someone who can't see it" {
  tab = open_tab("/")
  expect tab.attribute(css(".envelope"), "aria-label")
    == "To Edith Crane, 14 Mill Lane, Tidewell ?. Postmarked on day 04."
}

test "the envelope is smeared and blotted just where the machine read nothing" {
  tab = open_tab("/")
  fields = ["name", "number", "street", "zone", "day"]
  expect fields.map(field => tab.count(css("[data-field={field}] .smear"))) == [0, 1, 2, 0, 0]
  expect fields.map(field => tab.count(css("[data-field={field}] .blot"))) == [0, 0, 0, 1, 0]
}

test "the field that's asked for is ringed, until it's answered" {
  (number, field) = each((1, "street"), (3, "number"), (6, "day"), (8, "name"))
  tab = open_tab("/")
  sort_up_to(tab, number)
  expect tab.count(css(".ring")) == 1 and tab.count(css("[data-field={field}] .ring")) == 1
  tab.press("a")
  expect tab.count(css(".ring")) == 0
}

test "a settled letter is stamped with its tray" {
  tab = open_tab("/")
  tab.press("a")
  expect tab.texts(css(".rubber-stamp.tray-lark")) == ["Route Lark"]
  press_each(tab, "u r")
  expect tab.texts(css(".rubber-stamp.tray-returns")) == ["Return to Sender"]
}
