import test_tabs { BrowserTab, css }
import ../page_helpers { open_paused }

with test_tabs

fn open_guide() -> BrowserTab {
  tab = open_paused()
  tab.click("How it works")
  tab
}

fn meaning_of(tab: BrowserTab, term: Str) -> Text {
  place = tab.texts(css(".terms dt")).find_where(it => it == term) else panic("it has no such term")
  tab.texts(css(".terms dd"))[place]
}

test "the guide opens by its button or its key" {
  tab = open_paused()
  tab.click("How it works")
  expect tab.is_visible("Why the numbers change")
  tab.click("Got it")
  tab.press("?")
  expect tab.is_visible("Why the numbers change")
  tab.press("escape")
  expect not tab.is_visible("Why the numbers change")
}

test "the guide doesn't call the whole shortfall corrected" {
  expect meaning_of(open_guide(), "Error")
    .ends_with("A real pipeline would learn the part still to come only later.")
}

test "the guide says that a row with no warning can still change" {
  expect meaning_of(open_guide(), "Warning")
    .contains("A straggler can still correct a row that has no warning.")
}

test "the guide explains a call by hand, in one place" {
  tab = open_guide()
  expect tab.texts(css(".terms dd")).filter(text => text.contains("“Call it final now”"))
    == [meaning_of(tab, "By hand")]
}
