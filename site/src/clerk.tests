// What page tests share: ways to read the desk, and to work through the first bag.
import test_tabs { BrowserTab, css, open_tab }

pub fn title(tab: BrowserTab) -> Text { tab.texts(css(".slip h2")).join("") }

pub fn explanation(tab: BrowserTab) -> Text { tab.texts(css(".slip .words p")).join("") }

pub fn labels(tab: BrowserTab) -> List<Text> { tab.texts(css(".forwarding-label")) }

pub fn choices(tab: BrowserTab) -> List<Text> { tab.texts(css(".choice strong")) }

pub fn tray_keys(tab: BrowserTab) -> List<Text> { tab.texts(css(".tray-keys button")) }

// The counts for the bag, for Wren, Lark, Robin, Heron and Gull, and for the return pile.
pub fn counts(tab: BrowserTab) -> Text { tab.texts(css(".plate b")).join(" ") }

pub fn press_each(tab: BrowserTab, keys: Str) {
  for key in keys.words() { tab.press(key) }
}

// The right keys for each letter of the first bag.
const right_keys = ["b", "", "b", "", "b", "b", "r", "b", "", "x b", "", "b a"]

// Sorts letters correctly, until the one with this number is on the desk.
pub fn sort_up_to(tab: BrowserTab, number: Int, from: Int = 1) {
  for keys in right_keys[from - 1..number - 1] { press_each(tab, "{keys} enter") }
}

// Opens the page in a browser that has this text as its save.
pub fn open_saved(save: Str) -> BrowserTab {
  tab = open_tab("/")
  tab.store(:local, "shift", save)
  tab.reload()
  tab
}

pub fn write(tab: BrowserTab, name: Str, number: Str, street: Str, zone: Str) {
  tab.click("Write a letter")
  for (label, text) in [("Name", name), ("Number", number), ("Street", street), ("Zone", zone)] {
    tab.type(label, text)
  }
}

// Opens the page, and puts a letter on the desk.
pub fn open_with(
  number: Str,
  street: Str,
  zone: Str,
  name: Str = "Kit Lowe",
  day: Str = "08",
  month: Str = "June",
) -> BrowserTab {
  tab = open_tab("/")
  write(tab, name, number, street, zone)
  tab.type("Posted on", day)
  tab.type("Month", month)
  tab.click("Put it on the desk")
  tab
}
