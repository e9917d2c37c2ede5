import test_tabs { BrowserTab, css, open_tab, wait }

with test_tabs

fn open_orders() -> BrowserTab {
  tab = open_tab("/")
  tab.click("Forwarding")
  tab
}

fn movers(tab: BrowserTab) -> List<Text> {
  tab.texts(css(".order-table tr:has(td.date) td:first-child"))
}

fn search_orders(tab: BrowserTab, search: Str) -> List<Text> {
  tab.type("Search the orders", search)
  wait(1s)
  movers(tab)
}

test "searching the orders lists them and draws each move" {
  tab = open_orders()
  expect tab.count(css(".move")) == 9
  expect search_orders(tab, "ashby") == ["Mr Tom Ashby"]
  expect tab.texts(css("td:not(.stayers *)"))
    == ["Mr Tom Ashby", "21 Quay Side", "12 Hill Lane", "1 March", "14 June"]
  expect tab.count(css(".move")) == 1
}

test "the orders are found by their dates as the table shows them, and in no other form" {
  tab = open_orders()
  expect search_orders(tab, "June") == [
    "Mr Tom Ashby", "Miss Nora Finch", "Mr Hugh Marsh", "Miss Ava Quill", "Mrs May Okafor",
    "Mr Sam Tully",
  ]
  expect tab.count(css(".move")) == 6
  for search in ["16 June", "30 September", "Finch June"] {
    expect search_orders(tab, search) == ["Miss Nora Finch"]
  }

  expect search_orders(tab, "May") == ["Mrs Ida Pell", "Mrs May Okafor"]
  for search in ["06-16", "1962"] { expect search_orders(tab, search).is_empty() }
}

test "each word of the orders, and each digit, finds just the rows that show it" {
  set_time_limit(240s)
  tab = open_orders()
  (rows, names) = (tab.texts(css(".order-table tr:has(td.date)")), movers(tab))
  expect rows.size == 9
  words = "{rows.join(" ")} 0 1 2 3 4 5 6 7 8 9".lower_ascii()
  for word in Set.of(words.words().list()) {
    showing = names.filter(
      name => rows.any(row => row.starts_with(name) and row.lower_ascii().contains(word))
    )
    expect (word, search_orders(tab, word)) == (word, showing)
  }
}

test "a search of the orders neither finds nor hides those who stayed" {
  tab = open_orders()
  expect search_orders(tab, "Ivo").is_empty() and tab.is_visible("No doors to show.")
  expect tab.texts(css(".stayers td:first-child"))
    == ["Mr Ivo Pell", "Mrs Joan Ashby", "Mr Sid Tully"]
}

test "the orders are sorted by date, and not by its words" {
  (heading, first, last) =
    each(("From", "Mrs May Okafor", "Mr Sam Tully"), ("Until", "Mr Tom Ashby", "Miss Ava Quill"))
  tab = open_orders()
  tab.click(heading)
  expect movers(tab).first() == first and movers(tab).last() == last
}

test "Forwarding gives each mover's title, and says who stayed" {
  tab = open_orders()
  expect tab.texts(css("td:first-child:not(.stayers *)")) == [
    "Mrs Ida Pell", "Mr Tom Ashby", "Miss Nora Finch", "Mr Hugh Marsh", "Miss Ada Quill",
    "Miss Ava Quill", "Mr Leo Varga", "Mrs May Okafor", "Mr Sam Tully",
  ]
  expect tab.texts(css(".stayers td")) == [
    "Mr Ivo Pell", "7 Pear Row", "Mrs Joan Ashby", "21 Quay Side", "Mr Sid Tully",
    "8 Chapel Street",
  ]
}
