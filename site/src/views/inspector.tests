import test_tabs { css }
import ../page_helpers { copy_minute, open_paused, pick, skip_minutes, text_of }

with test_tabs

test "it opens on the minute that changed most, and gives the reasons" {
  tab = open_paused()
  expect text_of(tab, "#question") == "Why did 09:17 change?"
  expect tab.texts(css("#inspector li")) == [
    "Called final at 09:18:53 $590.33",
    "5 sales from Harbor, held up by an outage +$156.99",
    "1 sale from Summit, slow on the network +$50.39",
    "Total now $797.71",
  ]

  expect copy_minute(tab) == """
    09:17 was called final at 09:18:53, at $590.33. It's now $797.71, because of what arrived afterward:
    +$156.99: 5 sales from Harbor, held up by an outage
    +$50.39: 1 sale from Summit, slow on the network
    A late sale can still correct this total.
    """
}

test "a minute that's picked while provisional is followed until it's final" {
  tab = open_paused()
  tab.click(css(".minute:nth-child(10)"))
  expect tab.texts(css("#inspector li"))
    == ["Counted so far $604.87", "Final when the watermark reaches 09:24:00"]
  expect text_of(tab, "#inspector .missing").starts_with("Another $62.97 ")
  expect copy_minute(tab) == "09:23 stands at $604.87, but is still provisional."

  skip_minutes(tab, 3)
  expect text_of(tab, "#inspector .sum b") == "$667.84"
  expect tab.count(css("#inspector .missing")) == 0
}

test "the arrows stop at the first minute and at the current one" {
  tab = open_paused()
  for _ in 0..7 { tab.click("Later minute") }
  expect text_of(tab, "#question") == "When will 09:24 be final?"
    and tab.is_disabled("Later minute")
  for _ in 0..24 { tab.click("Earlier minute") }
  expect text_of(tab, "#inspector .sum") == "Unchanged since $817.56"
  expect tab.is_disabled("Earlier minute")
}

test "a new day doesn't keep a minute that it hasn't reached" {
  tab = open_paused()
  skip_minutes(tab, 5)
  tab.click(css(".minute:last-child"))
  tab.click("New day")
  expect text_of(tab, "#question").starts_with("Why did 09:1")
}

// The drawing runs for 205 seconds, and the minute was final after 113, at 74% of its total.
test "the drawing changes color where the minute was called final" {
  tab = open_paused()
  expect text_of(tab, ".growth figcaption span:last-child") == "09:20:25"
  expect tab.attribute(css(".growth .reported"), "x")?.starts_with("55.1") == true
  expect tab.attribute(css(".growth .reported"), "y")?.starts_with("25.99") == true
}

test "the keyboard can find out a single sale's time, price and fate" {
  tab = open_paused()
  tab.press_in("Earlier minute", "enter")
  tab.press_in(css("#inspector summary"), "enter")
  expect tab.is_visible("Airport: $21.15 at 09:16:58, counted as a correction")
}

test "a final minute and its reply name a store that it lacks, until that store has caught up" {
  tab = open_paused()
  tab.click("Mall connected")
  skip_minutes(tab, 10)
  for name in ["09:23", "09:33"] {
    pick(tab, name)
    reply = copy_minute(tab)
    expect reply.starts_with(name) and not reply.contains("lacks")
    expect tab.count(css("#inspector .lacking")) == 0
  }

  pick(tab, "09:24")
  expect text_of(tab, "#inspector .lacking") == "It still lacks Mall, so expect more."
  expect copy_minute(tab).ends_with("\nIt still lacks Mall, so expect more.")

  tab.click("Mall connected")
  expect tab.count(css("#inspector .lacking")) == 1
  skip_minutes(tab, 1)
  expect tab.count(css("#inspector .lacking")) == 0
}
