// What the replies say may still happen to a total.
import test_tabs { wait }
import ../page_helpers { copy_account, copy_minute, open_paused, pick, skip_minutes, text_of }

with test_tabs

test "the reply for an hour that has just gone Final says that it can still be corrected" {
  set_time_limit(120s)
  tab = open_paused()
  skip_minutes(tab, 34)
  tab.click("Network jam")
  skip_minutes(tab, 2)
  pick(tab, "09:59")
  tab.click("Call it final now")
  tab.click("1×")
  tab.click("Play")
  wait(1100ms)
  tab.click("Pause")
  tab.click("Read it now")
  expect copy_account(tab).ends_with(", Provisional. No final minute lacks a store.")
  tab.click("09:00 hour")
  expect copy_account(tab) == """
    09:00 hour, as read at 10:00:31: $36,830.83, Final.
    Nothing has changed in its total since it was read.
    Now, at 10:00:31: $36,830.83, Final. No final minute lacks a store.
    A late sale can still correct this total.
    """
  skip_minutes(tab, 3)
  expect text_of(tab, "#account .sum b") == "$37,027.25"
}

test "a final minute's reply says that it can still be corrected, until the day is over" {
  set_time_limit(120s)
  tab = open_paused()
  last_reason = "\n+$50.39: 1 sale from Summit, slow on the network"
  pick(tab, "09:17")
  expect copy_minute(tab).ends_with("{last_reason}\nA late sale can still correct this total.")
  pick(tab, "09:23")
  expect copy_minute(tab) == "09:23 stands at $604.87, but is still provisional."
  tab.click("End the day")
  pick(tab, "09:17")
  expect copy_minute(tab).ends_with(last_reason)
  expect copy_account(tab)
    .ends_with("\nNow, at 17:00:53: $298,745.23, Final. No final minute lacks a store.")
}

test "a reply that says to expect more ends there" {
  tab = open_paused()
  tab.click("Mall connected")
  skip_minutes(tab, 10)
  pick(tab, "09:30")
  expect copy_minute(tab).ends_with("\nIt still lacks Mall, so expect more.")
}
