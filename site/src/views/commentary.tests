import test_tabs
import ../page_helpers { open_paused, shown_clock, shown_watermark, skip_minutes, text_of }

with test_tabs

test "after closing time it says that the stores are uploading, and then that the day is over" {
  set_time_limit(240s)
  tab = open_paused()
  tab.click("Harbor connected")
  skip_minutes(tab, 456)
  expect shown_clock(tab) == "17:00:30" and shown_watermark(tab) == "16:59:10"
  expect text_of(tab, ".commentary")
    == "The stores have closed. They're all connected, and are sending what they have left."
  expect text_of(tab, ".store-harbor :is(.badge, small)") == "Behind | Uploading 794 sales"
  expect text_of(tab, ".figures .missing dd") == "$26,658.17 | 912 sales still to come"

  tab.click("End the day")
  expect shown_clock(tab) == "17:02:39"
  expect text_of(tab, ".commentary")
    == "The day is over. Every sale has arrived, and its numbers won't change again."
}
