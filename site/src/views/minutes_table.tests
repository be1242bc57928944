import test_tabs { css }
import ../page_helpers { open_paused, text_of }

with test_tabs

test "a row has its minute's first and present totals" {
  tab = open_paused()
  expect tab.texts(css("#totals td button"))[..2] == ["09:24", "09:23"]
  row = each(
    "09:24 | Provisional | – | – | $247.98",
    "09:18 | Final | $770.26 | – | $770.26",
    "09:03 | Corrected | $868.46 | +$55.48 | $923.94",
  )
  tab.type("Minute or state", row[..5])
  expect text_of(tab, "#totals td") == row
}

test "a minute that has left the timeline can be picked here" {
  tab = open_paused()
  tab.type("Minute or state", "corrected")
  expect text_of(tab, "#totals td button")
    == "09:22 | 09:19 | 09:17 | 09:16 | 09:15 | 09:07 | 09:03 | 09:01"
  tab.click(css("#totals td button", text: "09:03"))
  expect text_of(tab, "#question") == "Why did 09:03 change?"
}

test "no column of either table is cut off on a laptop" {
  tab = open_paused()
  tab.resize(1280, 800)
  for panel in ["#totals", "#corrections"] {
    (box, table) = (tab.bounding_box(css(panel)), tab.bounding_box(css("{panel} table")))
    expect table.x + table.width <= box.x + box.width
  }
}
