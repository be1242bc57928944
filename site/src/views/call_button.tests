import test_tabs { BrowserTab, css }
import ../page_helpers {
  copy_minute, open_paused, pick, read_at, shown_watermark, skip_minutes, text_of,
}
import ../rules/sales { Store }

with test_tabs

const button = "Call it final now"

fn call(tab: BrowserTab, minute: Str) {
  pick(tab, minute)
  tab.click(button)
}

// The first line of a minute's panel.
fn opening_of(tab: BrowserTab, minute: Str) -> Text {
  pick(tab, minute)
  text_of(tab, "#inspector ol li:first-child")
}

test "a final minute has no button, and one that's going on has it disabled" {
  tab = open_paused()
  pick(tab, "09:22")
  expect not tab.is_visible(button)
  pick(tab, "09:24")
  expect tab.is_visible(button) and tab.is_disabled(button)
  expect text_of(tab, "#call-note") == "09:24 is still going on, so it can't be called final yet."
}

test "while the day is paused, a minute that's been called is only about to be final" {
  tab = open_paused()
  call(tab, "09:23")
  expect opening_of(tab, "09:23") == "Counted so far $604.87"
  expect text_of(tab, "#call-note")
    == "09:23 is about to be called final, in the next simulated second."
  expect tab.is_disabled(button) and shown_watermark(tab) == "09:23:38"
}

test "it goes final in the next second, and its stragglers are corrections" {
  tab = open_paused()
  call(tab, "09:23")
  skip_minutes(tab, 1)
  expect tab.texts(css("#inspector li")) == [
    "Called final early, by hand, at 09:24:31 $604.87",
    "2 sales from Summit, slow on the network +$46.69",
    "1 sale from Airport, slow on the network +$16.28",
    "Total now $667.84",
  ]
  expect copy_minute(tab) == """
    09:23 was called final early, by hand, at 09:24:31, at $604.87. It's now $667.84, because of what arrived afterward:
    +$46.69: 2 sales from Summit, slow on the network
    +$16.28: 1 sale from Airport, slow on the network
    A late sale can still correct this total.
    """
  expect not tab.is_visible(button)
  expect shown_watermark(tab) == "09:24:38" and tab.value("Wait for stragglers") == "40"
  expect opening_of(tab, "09:24").starts_with("Counted so far")
  expect tab.texts(css(".readout li")) == [
    "What really happened: final after 1 min 8 s, 4.70% short",
    "Your settings, if used all day: final after 1 min 9 s, 4.70% short",
  ]
}

test "to a report, those stragglers are corrections only if it was read after the call's second" {
  tab = open_paused()
  call(tab, "09:23")
  skip_minutes(tab, 1)
  read_at(tab, "09:24:30")
  expect tab.count(css(".most-changed")) == 0
  expect tab.texts(css("#account li"))[1]
    == "3 sales already made, in minutes that were provisional +$62.97"
  read_at(tab, "09:24:31")
  expect tab.texts(css("#account li"))[1..3] == [
    "2 sales from Summit, slow on the network, in final minutes +$46.69",
    "1 sale from Airport, slow on the network, in final minutes +$16.28",
  ]
  expect text_of(tab, ".most-changed button") == "09:23 +$62.97"
}

fn after_a_long_wait() -> BrowserTab {
  tab = open_paused()
  tab.type("Wait for stragglers", "120")
  skip_minutes(tab, 2)
  tab
}

test "earlier provisional minutes go final with it" {
  tab = after_a_long_wait()
  call(tab, "09:25")
  pick(tab, "09:24")
  expect text_of(tab, "#call-note").starts_with("09:24 is about to be called final")
  skip_minutes(tab, 1)
  expect opening_of(tab, "09:24") == "Called final early, by hand, at 09:26:31 $613.54"
  expect copy_minute(tab)
    .starts_with("09:24 was called final early, by hand, at 09:26:31, at $613.54.")
  expect opening_of(tab, "09:25") == "Called final early, by hand, at 09:26:31 $335.15"
  expect opening_of(tab, "09:23").starts_with("Called final at 09:26:13 ")
  expect opening_of(tab, "09:26").starts_with("Counted so far")
  expect shown_watermark(tab) == "09:26:00" and tab.value("Wait for stragglers") == "120"
}

test "later ones don't" {
  tab = after_a_long_wait()
  call(tab, "09:24")
  pick(tab, "09:25")
  expect tab.is_enabled(button)
  expect text_of(tab, "#call-note") == "It skips what's left of the wait, just this once."
  skip_minutes(tab, 1)
  expect opening_of(tab, "09:23").starts_with("Called final at 09:26:13 ")
  expect opening_of(tab, "09:24") == "Called final early, by hand, at 09:26:31 $613.54"
  expect opening_of(tab, "09:25").starts_with("Counted so far")
  expect shown_watermark(tab) == "09:25:16"
}

test "a minute that would have gone final in that second anyway wasn't called by hand" {
  tab = open_paused()
  call(tab, "09:23")
  tab.type("Wait for stragglers", "0")
  skip_minutes(tab, 1)
  expect opening_of(tab, "09:23") == "Called final at 09:24:31 $604.87"
  expect copy_minute(tab).starts_with("09:23 was called final at 09:24:31, at $604.87.")
}

test "a minute can be called without an idle store, and then lacks it" {
  tab = open_paused()
  tab.click("Mall connected")
  skip_minutes(tab, 10)
  call(tab, "09:33")
  skip_minutes(tab, 1)
  expect tab.texts(css("#inspector li")) == [
    "Called final early, by hand, at 09:34:31 $631.49",
    "1 sale from Harbor, slow on the network +$25.68",
    "Total now $657.17",
  ]
  expect text_of(tab, "#inspector .lacking") == "It still lacks Mall, so expect more."
  expect text_of(tab, ".readout li:first-child").contains(", 9.34% short")
  expect text_of(tab, ".readout li:last-child").contains(", 9.22% short")
}

test "a new day forgets a pending call" {
  (pressed, untouched) = (open_paused(), open_paused())
  call(pressed, "09:23")
  for tab in [pressed, untouched] {
    tab.click("New day")
    skip_minutes(tab, 1)
    expect opening_of(tab, "09:23").starts_with("Called final at ")
  }

  expect pressed.screen() == untouched.screen()
}

test "the button doesn't override a silent store, and says which one holds the minute" {
  tab = open_paused()
  tab.click("Mall connected")
  skip_minutes(tab, 1)
  pick(tab, "09:24")
  expect tab.is_disabled(button)
  expect text_of(tab, "#call-note")
    == "Nothing stamped 09:25:00 or later has come from Mall. A store holds the watermark until it catches up or is declared idle."

  // Mall got past this one before it fell silent.
  call(tab, "09:23")
  skip_minutes(tab, 1)
  expect opening_of(tab, "09:23").starts_with("Called final early, by hand, at 09:25:31 ")
  expect shown_watermark(tab) == "09:24:00"
}

test "it's disabled when every store is idle" {
  tab = open_paused()
  for store in Store.all { tab.click("{store.label} connected") }
  skip_minutes(tab, 10)
  pick(tab, "09:23")
  expect tab.is_disabled(button)
  expect text_of(tab, "#call-note")
    == "Every store is idle, or about to be, so there's no news to go by."
}

test "the keyboard presses it, and stays in the panel when the button goes" {
  tab = open_paused()
  pick(tab, "09:23")
  tab.press_in(button, each("enter", "space"))
  expect text_of(tab, "#call-note").starts_with("09:23 is about to be called final")
  expect tab.is_focused(css("#inspector"))
  tab.press("s")
  expect not tab.is_visible(button) and tab.is_focused(css("#inspector"))
}

test "the button and its longest note fit a phone" {
  tab = open_paused()
  tab.resize(340, 800)
  for store in Store.all { tab.click("{store.label} connected") }
  skip_minutes(tab, 1)
  pick(tab, "09:24")
  expect text_of(tab, "#call-note").contains("Airport, Downtown, Harbor, Mall and Summit")
  expect not tab.overflows_horizontally(css("#inspector"))
  expect not tab.overflows_horizontally(css("html"))
}
