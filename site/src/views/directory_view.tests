import test_tabs { css, open_tab, wait }

with test_tabs

test "searching the streets lists their stretches and lights their doors" {
  tab = open_tab("/")
  tab.click("Streets")
  expect tab.count(css(".house.lit")) == 380
  expect tab.texts(css("figcaption > span"))[0] == "Wren 86 doors in 5 streets"
  tab.type("Search the streets", "quay")
  wait(1s)
  expect tab.texts(css("td"))
    == ["Quay Side", "1–15 odd", "3", "Heron", "Quay Side", "17–31 odd", "4", "Gull"]
  expect tab.count(css(".house.lit")) == 16
}

test "searching the orders lists them and draws each move" {
  tab = open_tab("/")
  tab.click("Forwarding")
  expect tab.count(css(".move")) == 9
  tab.type("Search the orders", "ashby")
  wait(1s)
  expect tab.texts(css("td:not(.stayers *)"))
    == ["Mr Tom Ashby", "21 Quay Side", "12 Hill Lane", "1 March", "14 June"]
  expect tab.count(css(".move")) == 1
}

test "Forwarding gives each mover's title, and says who stayed" {
  tab = open_tab("/")
  tab.click("Forwarding")
  expect tab.texts(css("td:first-child:not(.stayers *)")) == [
    "Mrs Ida Pell", "Mr Tom Ashby", "Miss Nora Finch", "Mr Hugh Marsh", "Miss Ada Quill",
    "Miss Ava Quill", "Mr Leo Varga", "Mrs May Okafor", "Mr Sam Tully",
  ]
  expect tab.texts(css(".stayers td")) == [
    "Mr Ivo Pell", "7 Pear Row", "Mrs Joan Ashby", "21 Quay Side", "Mr Sid Tully",
    "8 Chapel Street",
  ]
}

test "every order's dates show whole at any width, with no scrolling sideways" {
  set_time_limit(120s)
  tab = open_tab("/")
  tab.click("Forwarding")
  for width in [390, 520, 600, 640, 641, 700, 864, 991, 992, 1024, 1100, 1200, 1280, 1920] {
    tab.resize(width, 768)
    expect tab.texts(css(".orders td.date"))[4..6] == ["16 June", "30 September"]
    card = tab.bounding_box(css(".orders .card"))
    dates = tab.bounding_boxes(css(".orders td.date"))
    expect dates.size == 18 and dates.all(it => it.x + it.width <= card.x + card.width)
    for box in ["html", ".order-table", ".order-table td"] {
      expect not tab.overflows_horizontally(css(box))
    }
  }
}
