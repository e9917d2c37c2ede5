import test_tabs { css, open_tab }

with test_tabs

test "an envelope is described to someone who can't see it" {
  tab = open_tab("/")
  expect tab.attribute(css(".envelope"), "aria-label")
    == "To Edith Crane, 14 Mill Lane, Tidewell ?. Postmarked on day 04."
}
