import test_tabs { role }
import ./page_helpers { open_paused }

with test_tabs

test "the keys switch a store, skip a minute and play" {
  tab = open_paused()
  tab.press("3")
  expect not tab.is_checked("Harbor connected")
  tab.press("3")
  expect tab.is_checked("Harbor connected")
  tab.press("s")
  expect tab.texts(role(:timer)) == ["09:25:30"]
  tab.press("p")
  expect tab.is_visible("Pause")
}

test "they do nothing while a search is being typed" {
  tab = open_paused()
  tab.press_in("Minute or state", "1")
  expect tab.is_checked("Airport connected")
}

test "the guide opens by its button or its key" {
  tab = open_paused()
  tab.click("How it works")
  expect tab.is_visible("Why the numbers change")
  tab.click("Got it")
  tab.press("?")
  expect tab.is_visible("Why the numbers change")
  tab.press("escape")
  expect not tab.is_visible("Why the numbers change")
}
