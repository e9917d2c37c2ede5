// Names as people write them, from the envelope to the tray and the label.
import test_tabs { css }
import ./clerk { choices, counts, explanation, labels, open_with, title }

with test_tabs

test "a name that singles out a mover is forwarded, but only within the order's dates" {
  name = each("Mrs Ida Pell", "Mrs. I. Pell", "Mrs Pell", "Ida Pell.")
  june = open_with("7", "Pear Row", "1", name: name)
  expect title(june) == "Routed without asking: Gull" and labels(june) == ["Forward to 9 Rope Walk"]
  later = open_with("7", "Pear Row", "1", name: name, day: "01", month: "September")
  expect title(later) == "Routed without asking: Wren" and labels(later).is_empty()
}

test "a name that fits someone who stayed, or nobody, is delivered as addressed" {
  pell = open_with("7", "Pear Row", "1", name: each("Mr Pell", "Miss Ida Pell", "Pell", "."))
  expect title(pell) == "Routed without asking: Wren" and labels(pell).is_empty()
}

test "an initial or a title tells the Ashbys apart, unless the two disagree" {
  tom = open_with("21", "Quay Side", "4", name: "T. Ashby")
  expect title(tom) == "Routed without asking: Lark" and labels(tom) == ["Forward to 12 Hill Lane"]
  for name in ["Mrs Ashby", "Mrs T. Ashby"] {
    tab = open_with("21", "Quay Side", "4", name: name)
    expect title(tab) == "Routed without asking: Gull" and labels(tab).is_empty()
  }
}

test "a smudged title is asked about, and the answer outlasts a reload" {
  tab = open_with("7", "Pear Row", "1", name: "[Mrs] Pell")
  expect title(tab) == "Who is it for?" and choices(tab) == ["Mrs Ida Pell", "Someone else"]
  tab.press("a")
  tab.reload()
  expect title(tab) == "That settles it: Gull" and labels(tab) == ["Forward to 9 Rope Walk"]
  tab.press("u")
  expect title(tab) == "Who is it for?" and labels(tab).is_empty()
}

test "a name that fits a mover and someone who stayed can only be delivered as addressed" {
  both = "At 7 Pear Row, the name may mean Mrs Ida Pell or Mr Ivo Pell."
  tab = open_with("7", "Pear Row", "1", name: "I. Pell")
  expect title(tab) == "Deliver it here, or send it back?" and choices(tab) == ["7 Pear Row"]
  expect explanation(tab).ends_with(both)
  tab.press("a")
  expect title(tab) == "Your choice: Wren" and labels(tab).is_empty()

  later = open_with("7", "Pear Row", "1", name: "I. Pell", day: "01", month: "September")
  expect title(later) == "Routed without asking: Wren" and explanation(later).ends_with(both)
}

test "no keys get a label for a smudged initial that would fit two people" {
  tab = open_with("7", "Pear Row", "1", name: "[I]. Pell")
  expect choices(tab) == ["Mrs Ida Pell or Mr Ivo Pell", "Someone else"]
  expect tab.texts(css(".choice small")) == ["If the name doesn't say which"]
  for key in each("a a", "b", "x a", "w a a", "w a b", "w x b", "a w a b").words() {
    tab.press(key)
    expect labels(tab).is_empty()
  }

  expect counts(tab) == "12 1 0 0 0 0 0"
}

test "a name that fits two movers is returned, offered or routed, by who has left that day" {
  gone = open_with("55", "High St", "2", name: "A. Quill", day: "15")
  expect title(gone) == "There's nowhere to deliver this" and choices(gone).is_empty()
  expect explanation(gone)
    .ends_with("At 55 High Street, the name may mean Miss Ada Quill or Miss Ava Quill.")
  gone.press("r")
  expect title(gone) == "Returned to sender"

  expect choices(open_with("55", "High St", "2", name: "A. Quill")) == ["55 High Street"]
  expect title(open_with("55", "High St", "2", name: "A. Quill", day: "01", month: "March"))
    == "Routed without asking: Lark"

  ava = open_with("55", "High St", "2", name: "Miss Ava Quill", day: "15")
  expect title(ava) == "Routed without asking: Gull" and labels(ava) == ["Forward to 4 Well Street"]
}
