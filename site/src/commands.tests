import test_tabs { open_tab, role }
import ./page_helpers { open_paused }

with test_tabs

test "the keys switch a store, skip a minute and play" {
  tab = open_paused()
  tab.press("3")
  expect not tab.is_checked("Harbor connected")
  tab.press("3")
  expect tab.is_checked("Harbor connected")
  tab.press("s")
  expect tab.texts(role(:timer)) == ["09:25:30"]
  tab.press("p")
  expect tab.is_visible("Pause")
}

test "they do nothing while a search is being typed" {
  tab = open_paused()
  tab.press_in("Minute or state", "1")
  expect tab.is_checked("Airport connected")
}

test "the guide opens by its button or its key" {
  tab = open_paused()
  tab.click("How it works")
  expect tab.is_visible("Why the numbers change")
  tab.click("Got it")
  tab.press("?")
  expect tab.is_visible("Why the numbers change")
  tab.press("escape")
  expect not tab.is_visible("Why the numbers change")
}

test "a store's key that's held down switches it off, and leaves it off" {
  tab = open_paused()
  tab.key_down("5")
  tab.key_repeat("5")
  tab.key_up("5")
  expect not tab.is_checked("Summit connected")
}

test "the key for a disabled Play button doesn't pause the next day" {
  set_time_limit(120s)
  tab = open_tab("/")
  tab.click("End the day")
  tab.press("p")
  tab.click("New day")
  expect tab.is_visible("Pause")
}
