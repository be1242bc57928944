import test_tabs { BrowserTab, css }
import ../page_helpers { open_paused, shown_watermark, skip_minutes, text_of }

with test_tabs

fn copies_dropped(tab: BrowserTab) -> Int {
  text_of(tab, ".figures .copy .figure").to_int() else panic("it isn't a number")
}

test "a longer wait stops the watermark, and a shorter one makes it leap ahead" {
  tab = open_paused()
  tab.type("Wait for stragglers", "120")
  expect tab.is_visible("The watermark never moves backward.")
  skip_minutes(tab, 1)
  expect shown_watermark(tab) == "09:23:38"

  tab.type("Wait for stragglers", "0")
  skip_minutes(tab, 1)
  expect "09:26:16" <= shown_watermark(tab) <= "09:26:25"
}

test "dragging the wait down and back while paused calls nothing final" {
  tab = open_paused()
  tab.type("Wait for stragglers", "0")
  tab.type("Wait for stragglers", "40")
  expect shown_watermark(tab) == "09:23:38"
}

test "the idle limit decides when a silent store is given up on" {
  tab = open_paused()
  tab.click("10 min")
  tab.click("Summit connected")
  skip_minutes(tab, 9)
  expect text_of(tab, ".store-summit .badge").starts_with("Silent")
  tab.click("1 min")
  skip_minutes(tab, 1)
  expect text_of(tab, ".store-summit .badge") == "Idle"
}

test "duplicates are dropped, and leave the totals as they'd have been" {
  (calm, noisy) = (open_paused(), open_paused())
  if each(true, false) { noisy.type("Sales sent twice", "100") } else { noisy.click("Retry storm") }
  skip_minutes(calm, 6)
  skip_minutes(noisy, 6)
  expect copies_dropped(noisy) > copies_dropped(calm) + 30

  // These are 09:20 to 09:26, whose stragglers are all in.
  expect noisy.texts(css(".minute .total"))[..7] == calm.texts(css(".minute .total"))[..7]
}

test "each outage takes another store, until there are none left" {
  tab = open_paused()
  tab.click("Short outage")
  for _ in 0..4 { tab.click("Long outage") }
  expect text_of(tab, ".store-airport small") == "Back at 09:26:30, 0 held"
  expect text_of(tab, ".store-summit small") == "Back at 09:30:30, 0 held"
  expect tab.is_disabled("Long outage") and tab.is_disabled("Retry storm")
}

test "a store that's switched on and off during an outage stays off" {
  tab = open_paused()
  tab.click("Short outage")
  tab.click("Airport connected")
  tab.click("Airport connected")
  skip_minutes(tab, 3)
  expect not tab.is_checked("Airport connected")
}

test "a jam lasts two minutes, and makes more sales late" {
  (calm, jammed) = (open_paused(), open_paused())
  jammed.click("Network jam")
  skip_minutes(jammed, 1)
  expect jammed.is_disabled("Network jam")
  skip_minutes(jammed, 1)
  expect jammed.is_enabled("Network jam")
  skip_minutes(jammed, 3)
  skip_minutes(calm, 5)
  expect jammed.count(css(".lane .dot.late")) > calm.count(css(".lane .dot.late")) + 3
}

test "a long outage may bring no correction, and its tooltip promises none" {
  set_time_limit(120s)
  tab = open_paused()
  for _ in 0..36 { tab.click("New day") }
  tab.type("Wait for stragglers", "120")
  tab.click("1 min")
  skip_minutes(tab, 2)
  expect text_of(tab, ".figures .late .figure") == "$511.49"
  tab.click("Long outage")
  skip_minutes(tab, 3)
  expect text_of(tab, ".store-airport .badge") == "Idle"
  skip_minutes(tab, 5)
  expect text_of(tab, ".store-airport .badge") == "Live"
  expect text_of(tab, ".figures .late .figure") == "$511.49"
  expect tab.attribute("Long outage", "data-tip")
    == "A store drops out until after it's declared idle. If another store is still heard, totals go final without it, and anything that it sold in those minutes returns as corrections."
}
