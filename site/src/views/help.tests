import test_tabs { css, open_tab }
import ../clerk { counts, press_each, sort_up_to }

with test_tabs

test "the help lists the keys that work now" {
  tab = open_tab("/")
  tab.click("How it works")
  expect tab.texts(css("dl.shortcuts dt")) == [
    "Hill Lane", "Mill Lane", "Wren tray", "Lark tray", "Can't tell", "Look wider",
    "Return to sender",
  ]
  press_each(tab, "escape b")
  tab.click("How it works")
  expect tab.texts(css("dl.shortcuts dt"))
    == ["Next letter", "Look wider", "Return to sender", "Undo"]
  expect tab.texts(css("li strong")) == ["Look wider (W)", "Return to sender (R)"]
}

test "the help gives all five tray keys, even when none of them works" {
  tab = open_tab("/")
  tab.press("b")
  tab.click("How it works")
  keys = "1 for Wren, 2 for Lark, 3 for Robin, 4 for Heron or 5 for Gull."
  expect tab.has_text(css(".tray-help"), keys)
}

test "the help explains the short forms" {
  tab = open_tab("/")
  tab.click("How it works")
  help = tab.texts(css(".short-forms li")).join(" ")
  for form in ["St, Rd and Ln", "No. 7", "7a", "Mrs Pell", "I. Pell"] { expect help.contains(form) }
}

test "starting again asks first" {
  tab = open_tab("/")
  sort_up_to(tab, 3)
  tab.click("How it works")
  tab.click("Start again from bag 1")
  tab.click("Cancel")
  expect counts(tab) == "9 1 0 1 0 0 0"
  tab.click("Start again from bag 1")
  tab.click("Start again")
  expect counts(tab) == "11 0 0 0 0 0 0" and tab.count(css("dialog")) == 0
}
