import test_tabs { css }
import ../page_helpers { open_paused, text_of }

with test_tabs

test "the key says what the blue mark is" {
  expect text_of(open_paused(), ".legend li:has(.heartbeat)") == "A store's heartbeat"
}

test "the key says what the green and purple dots on a line are" {
  expect text_of(open_paused(), ".legend li:has(.with-wire)")
    == "A sale traveling on a line | A copy traveling on a line"
}

test "the key is short enough to leave the bars standing on the lanes" {
  tab = open_paused()
  tab.resize(1280, 800)
  (bars, lane) = (tab.bounding_box(css(".bars")), tab.bounding_box(css(".lane-airport")))
  expect (lane.y - bars.y - bars.height).abs() < 1.0
}
