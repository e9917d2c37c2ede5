import test_tabs { BrowserTab, css, open_tab, wait }

with test_tabs

fn open_streets() -> BrowserTab {
  tab = open_tab("/")
  tab.click("Streets")
  tab
}

// Gives the rows that are found, and how many doors are lit.
fn search_streets(tab: BrowserTab, search: Str) -> (List<Text>, Int) {
  tab.type("Search the streets", search)
  wait(1s)
  (tab.texts(css("tr:has(.route-badge)")), tab.count(css(".house.lit")))
}

test "searching the streets lists their stretches and lights their doors" {
  tab = open_streets()
  expect tab.count(css(".house.lit")) == 380
  expect tab.texts(css("figcaption > span"))[0] == "Wren 86 doors in 5 streets"
  expect search_streets(tab, "quay").1 == 16
  expect tab.texts(css("td"))
    == ["Quay Side", "1–15 odd", "3", "Heron", "Quay Side", "17–31 odd", "4", "Gull"]
}

test "an address finds its own row and lights its own door, however it's written" {
  tab = open_streets()
  for (search, row, address) in [
    ("5 Station Road", "Station Road 1–11 odd 2 Lark", "5 Station Road"),
    ("5 station", "Station Road 1–11 odd 2 Lark", "5 Station Road"),
    ("4 High Street", "High Street 2–16 even 1 Wren", "4 High Street"),
    ("17 High St", "High Street 1–31 odd 1 Wren", "17 High Street"),
    ("No. 18a high st.", "High Street 18–32 even 1 Robin", "18 High Street"),
  ] {
    expect search_streets(tab, search) == ([row], 1)
    expect tab.attribute(css(".house.lit"), "data-address") == address
  }
}

test "a door in any row of the directory finds its own zone and route, and lights only itself" {
  set_time_limit(240s)
  tab = open_streets()
  for i, stretch in town.directory.stretches {
    doors = stretch.doors()
    door = doors[i % doors.size]
    (rows, lit) = search_streets(tab, door.address())
    expect (rows.size, lit) == (1, 1)
    expect rows[0].starts_with(door.street) and rows[0].ends_with(" {door.zone} {door.route.title}")
    expect tab.attribute(css(".house.lit"), "data-address") == door.address()
  }
}

test "the start of a street finds each door that there is, and no mistake is suspected" {
  tab = open_streets()
  (lane, road) = ("Mill Lane 1–31 odd 1 Wren", "Mill Road 1–15 odd 3 Heron")
  expect search_streets(tab, "5 Mill") == ([lane, road], 2)
  expect search_streets(tab, "17 Mill") == ([lane], 1)
  for search in ["17 Mill Rd", "0 Mill Lane", "2 Quay Side"] {
    expect search_streets(tab, search) == ([], 0) and tab.is_visible("No results")
  }

  tab.click("Clear filters")
  expect tab.value("Search the streets").is_empty() and tab.count(css(".house.lit")) == 380
}

test "a number and one letter are an address" {
  rows: List<Text> = [
    "High Street 1–31 odd 1 Wren",
    "Hill Lane 1–31 odd 2 Lark",
    "Hill Road 1–11 odd 2 Lark",
  ]
  expect search_streets(open_streets(), "1 H") == (rows, 3)
}

test "the rows for an address can be sorted, and the search stays as it was typed" {
  tab = open_streets()
  search = "05 ,\u{a0}MILL "
  expect search_streets(tab, search).1 == 2
  tab.click("Route")
  expect tab.texts(css("td .route-badge")) == ["Heron", "Wren"]
  expect tab.value("Search the streets") == search
}

test "a search by words sorts its rows too" {
  tab = open_streets()
  expect search_streets(tab, "station odd").0.size == 3
  tab.click("Route")
  expect tab.texts(css("td .route-badge")) == ["Gull", "Lark", "Robin"]
}

test "a street that's written short finds the same rows as in full" {
  rows: List<Text> = ["Mill Road 1–15 odd 3 Heron", "Mill Road 2–16 even 3 Heron"]
  expect search_streets(open_streets(), each("Mill Road", "Mill Rd")) == (rows, 16)
}

test "a search that isn't an address goes by the table's words" {
  (rows, lit) = search_streets(open_streets(), each("Gull", "4 Gull"))
  expect rows.size == 10 and rows.all(row => row.ends_with(" 4 Gull")) and lit == 66
}
