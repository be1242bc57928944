import test_tabs { css }
import ../page_helpers { open_paused, skip_minutes, text_of }

with test_tabs

test "a minute's corrections lead from its first total to its present one" {
  tab = open_paused()
  tab.type("Minute, store or cause", "09:22")
  expect tab.texts(css("#corrections td")).chunks(8).map(row => row.join(" ")) == [
    "22 09:24:18 09:22 Summit Straggler $585.94 +$33.04 $618.98",
    "21 09:24:04 09:22 Downtown Straggler $576.84 +$9.10 $585.94",
  ]
}

test "an outage's corrections are listed when its store comes back" {
  tab = open_paused()
  tab.type("Minute, store or cause", "airport outage")
  tab.click("Long outage")
  skip_minutes(tab, 5)
  expect tab.count(css("#corrections .gain")) == 0
  skip_minutes(tab, 2)
  expect tab.count(css("#corrections .gain")) > 5
}

test "a correction leads to its minute's panel" {
  tab = open_paused()
  tab.click(css("#corrections td button", text: "09:19"))
  expect text_of(tab, "#inspector .late") == "1 sale from Downtown, slow on the network +$23.56"
}

test "the oldest corrections are on the last page, and a search from there still finds its rows" {
  tab = open_paused()
  tab.click(css("#corrections nav button", text: "3"))
  expect text_of(tab, "#corrections .gain") == "+$21.14 | +$54.52"
  tab.type("Minute, store or cause", "downtown")
  expect text_of(tab, "#corrections .gain") == "+$9.10 | +$23.56"
}

test "a new day's table starts at its newest corrections" {
  tab = open_paused()
  tab.click(css("#corrections nav button", text: "3"))
  tab.click("New day")
  expect text_of(tab, "#corrections nav [aria-current]") == "1"
}
