// Numbers and streets that are written short, from the envelope to the tray.
import test_tabs { css }
import ./clerk { choices, explanation, open_with, title }

with test_tabs

test "a street that's written short is no mistake, so a real one may be suspected too" {
  tab = open_with("5", "Mill Rd", "3")
  expect title(tab) == "Routed without asking: Heron"
    and explanation(tab) == "It goes to 5 Mill Road."
  for street in ["Mill Rd", "Mill Road"] {
    expect choices(open_with("5", street, "1")) == ["5 Mill Road", "5 Mill Lane"]
  }

  high = open_with("5", "High St.", "2")
  expect title(high) == "Routed without asking: Wren"
  expect explanation(high) == "It goes to 5 High Street, assuming that the zone is wrong."
}

test "a number's No., letter and comma stay on the envelope, and off the slip" {
  tab = open_with("No. 7a,", "Pear Row,", "1")
  expect title(tab) == "Routed without asking: Wren"
  expect explanation(tab).starts_with("It goes to 7 Pear Row. ")
  expect tab.texts(css("samp")) == ["Kit Lowe · No. 7a, Pear Row, · Tidewell 1 · 08 Jun"]
  expect tab.count(css("[data-field=number] path")) == "No. 7a,".size
}

test "a smudge isn't taken for a number's letter" {
  expect title(open_with("7?", "Pear Row", "1")) == "There's nowhere to deliver this"
}

test "a smudge may hide a short last word, or the street that it belongs to" {
  tab = open_with("5", "Mill [Rd]", "")
  expect title(tab) == "Which street is it?" and choices(tab) == ["Mill Lane", "Mill Road"]
  bell = open_with("3", "[B]ell St", "3")
  expect title(bell) == "Routed without asking: Heron"
  expect explanation(bell) == "It goes to 3 Bell Street."
}
