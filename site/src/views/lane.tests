import test_tabs { css }
import ../page_helpers {
  open_paused, shown_clock, shown_watermark, skip_minutes, style_percent, text_of,
}

with test_tabs

test "each late sale and each missing one has a dot in its own store's lane" {
  tab = open_paused()
  expect Store.all.map(store => tab.count(css(".lane-{store.name} .dot.late"))) == [1, 2, 13, 0, 2]
  expect tab.count(css(".lane .dot.on_the_way")) == 5
  expect tab.attribute(css(".lane-airport .dot.late"), "data-tip")
    == "$21.15 at 09:16:58, counted as a correction"
}

test "a dot is under the second when its sale happened" {
  tab = open_paused()
  bar = tab.bounding_box(css(".minute:nth-child(3)"))
  dot = tab.bounding_box(css(".lane-airport .dot.late"))
  expect ((dot.x + dot.width / 2.0 - bar.x) / bar.width * 60.0).round() == 58.0
}

test "a disconnected store holds the watermark, is declared idle, and returns with corrections" {
  tab = open_paused()
  tab.click("Mall connected")
  skip_minutes(tab, 1)
  held_at = shown_watermark(tab)
  skip_minutes(tab, 1)
  expect shown_watermark(tab) == held_at and held_at < "09:24:00"
  expect text_of(tab, ".store-mall .badge").starts_with("Silent")
  expect text_of(tab, ".commentary strong") == "Mall is silent, and holds the watermark."
  held = tab.count(css(".lane-mall .dot.on_the_way"))
  expect text_of(tab, ".store-mall small") == "Offline, {held} sales held"

  skip_minutes(tab, 3)
  expect text_of(tab, ".store .badge") == "Live | Live | Live | Idle | Live"
  expect shown_watermark(tab) > "09:28:30" and tab.count(css(".lane-mall .dot.late")) == 0

  tab.click("Mall connected")
  skip_minutes(tab, 1)
  expect text_of(tab, ".store-mall .badge") == "Live"
  expect tab.count(css(".lane-mall .dot.late")) > held
}

test "a store that's left offline uploads at closing time, and can't be disconnected again" {
  set_time_limit(120s)
  tab = open_paused()
  tab.click("Mall connected")
  tab.click("End the day")
  expect tab.is_checked("Mall connected") and tab.is_disabled("Mall connected")
  expect text_of(tab, ".figures .missing .figure") == "$0.00"
}

test "sales whose duplicates were dropped are ringed, and a retry storm shows on the line" {
  tab = open_paused()
  expect tab.count(css(".lane .dot.copied")) == 12
  tab.click("Retry storm")
  expect tab.count(css(".lane-harbor .packet.copy")) == 13
}

// Mall's last heartbeat is stamped 09:24:26, but an older straggler of its lands at 09:25:32.
test "the shading starts at a store's newest timestamp, and its silence at its last arrival" {
  tab = open_paused()
  tab.click("Mall connected")
  skip_minutes(tab, 2)
  expect text_of(tab, ".store-mall .badge") == "Silent 58 s"
  expect style_percent(tab, ".lane-mall .unheard", "left") == (100.0 * 1466.0 / 720.0).to_fixed(1)
  expect style_percent(tab, ".lane-mall .unheard", "width") == (100.0 * 124.0 / 720.0).to_fixed(1)
}

test "when the day is over, no heartbeat is left on a line" {
  set_time_limit(120s)
  tab = open_paused()
  expect tab.count(css(".lane .packet.heartbeat")) == 2
  tab.click("End the day")
  expect shown_clock(tab) == "17:00:53"
  expect text_of(tab, ".readout li:first-child").ends_with(", 2.31% short")
  expect tab.count(css(".lane .packet")) == 0
}

// A day doesn't wait for copies, so with no wait, or an upload at closing, some are still in
// flight.
test "however a day ends, its lines are empty, and the next day's aren't" {
  set_time_limit(120s)
  tab = open_paused()
  tab.type("Sales sent twice", "100")
  tab.type("Wait for stragglers", each("0", "120"))
  if each(true, false) { tab.click("Harbor connected") }
  tab.click("End the day")
  expect tab.count(css(".wire")) == 5 and tab.count(css(".wire *")) == 0
  tab.click("New day")
  expect tab.count(css(".wire *")) > 0
}
