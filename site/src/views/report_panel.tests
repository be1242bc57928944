import test_tabs { becomes_true, css }
import ../page_helpers { copy_account_button, open_paused, read_at, text_of }

with test_tabs

test "the top of the page leads to the report, and Tab goes through all its controls" {
  tab = open_paused()
  tab.resize(each(390, 1280), 800)
  tab.press_in("Explain an analyst's report", "enter")
  expect becomes_true(2s, () => 0.0 <= tab.bounding_box(css("#report")).y < 50.0)
  for control in [
    "Read at",
    "Read it now",
    "Slide to the reading time",
    css(".report"),
    "09:00 hour",
    "Whole day",
    "09:17 +$207.38",
    "09:16 +$122.48",
    "09:15 +$108.84",
    copy_account_button,
  ] {
    tab.press("tab")
    expect tab.is_focused(control)
  }
}

test "choosing a reading time or a row doesn't affect the day" {
  (used, untouched) = (open_paused(), open_paused())
  used.click("Read it now")
  used.type("Slide to the reading time", "600")
  read_at(used, "09:05")
  used.click("09:00 hour")
  for tab in [used, untouched] { tab.click("Skip 1 min") }
  expect text_of(used, "main > :not(#report)") == text_of(untouched, "main > :not(#report)")
}

test "the report stays as it is with no wait and a 1 min limit" {
  tab = open_paused()
  before = text_of(tab, "#report")
  tab.type("Wait for stragglers", "0")
  tab.click("1 min")
  expect text_of(tab, "#report") == before
}
