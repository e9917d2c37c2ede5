// The page's tables, tried together at the same widths.
import test_tabs { BrowserTab, css, open_tab }
import ../clerk { press_each }

with test_tabs

// The layout changes at or near these, or a table was once cut off there.
const telling_widths: List<Int> = [
  390, 520, 560, 600, 640, 641, 700, 864, 870, 991, 992, 1024, 1100, 1160, 1200, 1280, 1920,
]

fn expect_whole_at(tab: BrowserTab, screen: Str, width: Int) {
  tab.resize(width, 768)
  boxes = css("html, .data-table, .data-table :is(th, th *, td)")
  expect (width, tab.overflows_horizontally(boxes)) == (width, false)

  // Nor does a table fit by leaving something out.
  if screen == "Streets" {
    expect tab.texts(css("th")) == ["Street", "Numbers", "Zone", "Route"]
    expect tab.texts(css("tr:has(.route-badge)")).has("Station Road 26–36 even 3 Heron")
  }

  if screen == "Forwarding" {
    expect tab.texts(css(".orders td.date")).chunks(2).any(it => it == ["16 June", "30 September"])
    card = tab.bounding_box(css(".orders .card"))
    dates = tab.bounding_boxes(css(".orders td.date"))
    expect dates.size == 18 and dates.all(it => it.x + it.width <= card.x + card.width)
  }
}

test "no table is cut off or scrolls sideways, at any width from 390 up" {
  set_time_limit(240s)
  (screen, heading) = each(("Streets", "Zone"), ("Forwarding", "Until"), ("Desk", "Result"))
  tab = open_tab("/")

  // The report is widest when the letters were returned needlessly.
  for _ in 0..12 { press_each(tab, "r enter") }
  tab.click(screen)
  for width in telling_widths { expect_whole_at(tab, screen, width) }

  // An arrow makes its heading wider.
  tab.click(heading)
  for width in 390..1400 by 12 { expect_whole_at(tab, screen, width) }
}
