// What the two replies say, and what they say may still happen to a total.
import test_tabs { wait }
import ../page_helpers {
  copy_account, copy_minute, open_paused, pick, read_at, skip_minutes, text_of,
}

with test_tabs

test "the reply for an hour that has just gone Final says that it can still be corrected" {
  set_time_limit(120s)
  tab = open_paused()
  skip_minutes(tab, 34)
  tab.click("Network jam")
  skip_minutes(tab, 2)
  pick(tab, "09:59")
  tab.click("Call it final now")
  tab.click("1×")
  tab.click("Play")
  wait(1100ms)
  tab.click("Pause")
  tab.click("Read it now")
  expect copy_account(tab).ends_with(", Provisional. No final minute lacks a store.")
  tab.click("09:00 hour")
  expect copy_account(tab) == """
    09:00 hour, as read at 10:00:31: $36,830.83, Final.
    Nothing has changed in its total since it was read.
    Now, at 10:00:31: $36,830.83, Final. No final minute lacks a store.
    A late sale can still correct this total.
    """
  skip_minutes(tab, 3)
  expect text_of(tab, "#account .sum b") == "$37,027.25"
}

test "a final minute's reply says that it can still be corrected, until the day is over" {
  set_time_limit(120s)
  tab = open_paused()
  last_reason = "\n+$50.39: 1 sale from Summit, slow on the network"
  pick(tab, "09:17")
  expect copy_minute(tab).ends_with("{last_reason}\nA late sale can still correct this total.")
  pick(tab, "09:23")
  expect copy_minute(tab) == "09:23 stands at $604.87, but is still provisional."
  tab.click("End the day")
  pick(tab, "09:17")
  expect copy_minute(tab).ends_with(last_reason)
  expect copy_account(tab)
    .ends_with("\nNow, at 17:00:53: $298,745.23, Final. No final minute lacks a store.")
}

test "a reply that says to expect more ends there" {
  tab = open_paused()
  tab.click("Mall connected")
  skip_minutes(tab, 10)
  pick(tab, "09:30")
  expect copy_minute(tab).ends_with("\nIt still lacks Mall, so expect more.")
}

test "a minute that hasn't changed says so, and a toast says that its reply was copied" {
  tab = open_paused()
  pick(tab, "09:18")
  expect text_of(tab, "#question") == "Has 09:18 changed?"
  expect copy_minute(tab) == """
    09:18 was called final at 09:20:10, at $770.26. It hasn't changed since.
    A late sale can still correct this total.
    """
  expect tab.is_visible("The reply is on your clipboard.")
}

test "both replies name every store that's lacking" {
  tab = open_paused()
  for store in ["Mall", "Airport"] {
    tab.click("{store} connected")
    skip_minutes(tab, 5)
  }

  pick(tab, "09:30")
  expect copy_minute(tab) == """
    09:30 was called final at 09:32:34, at $502.16. It hasn't changed since.
    It still lacks Airport and Mall, so expect more.
    """
  read_at(tab, "09:30")
  expect copy_account(tab) == """
    Whole day, as read at 09:30:00: $17,633.15, Provisional. It lacked Mall for 4 minutes.
    +$76.45: 2 sales already made, in minutes that were provisional
    +$1,708.13: 74 sales made since
    Now, at 09:34:30: $19,417.73, Provisional. It lacks Airport for 4 minutes and Mall for 9 minutes, so expect more.
    """
}

test "a tie goes to the earlier sale in a minute's reply, and by store name in an account" {
  set_time_limit(120s)
  tab = open_paused()
  for _ in 0..23 { tab.click("New day") }
  tab.type("Wait for stragglers", "0")
  skip_minutes(tab, 57)
  pick(tab, "10:17")
  expect copy_minute(tab) == """
    10:17 was called final at 10:18:13, at $870.00. It's now $984.94, because of what arrived afterward:
    +$50.08: 1 sale from Harbor, slow on the network
    +$40.64: 1 sale from Summit, slow on the network
    +$12.11: 1 sale from Mall, slow on the network
    +$12.11: 1 sale from Downtown, slow on the network
    A late sale can still correct this total.
    """
  read_at(tab, "10:18:13")
  tab.click("10:00 hour")
  expect copy_account(tab) == """
    10:00 hour, as read at 10:18:13: $12,513.67, Provisional.
    +$50.08: 1 sale from Harbor, slow on the network, in final minutes
    +$40.64: 1 sale from Summit, slow on the network, in final minutes
    +$12.11: 1 sale from Downtown, slow on the network, in final minutes
    +$12.11: 1 sale from Mall, slow on the network, in final minutes
    +$147.32: 3 sales already made, in minutes that were provisional
    +$1,883.95: 86 sales made since
    Now, at 10:21:30: $14,659.88, Provisional. No final minute lacks a store.
    """
}
