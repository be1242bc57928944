import test_tabs { BrowserTab, css, open_blank_tab, open_tab, wait }
import ./page_helpers {
  copy_minute, open_paused, pick, read_at, shown_clock, shown_watermark, skip_minutes, text_of,
}
import ./rules/sales { Store }

with test_tabs

test "the example in README.md runs as shown, however long the page has played first" {
  tab = open_tab("/")
  wait(each(0s, 2340ms))
  tab.click("Pause")
  tab.click("New day")
  expect shown_clock(tab) == "09:24:30"

  tab.click("Mall connected")
  skip_minutes(tab, 2)
  expect tab.is_visible("Mall is silent, and holds the watermark.")
  expect shown_watermark(tab) == "09:23:46"

  skip_minutes(tab, 3)
  expect text_of(tab, ".store-mall .badge") == "Idle"
  tab.click("09:25, final, $349.05")
  expect text_of(tab, "#inspector .lacking") == "It still lacks Mall, so expect more."
  expect text_of(tab, ".figures .late .figure") == "$820.93"

  tab.click("Mall connected")
  skip_minutes(tab, 1)
  expect text_of(tab, ".figures .late .figure") == "$1,002.48"
  expect copy_minute(tab) == """
    09:25 was called final at 09:27:30, at $349.05. It's now $363.12, because of what arrived afterward:
    +$14.07: 1 sale from Mall, held up by an outage
    A late sale can still correct this total.
    """
}

test "the day plays by itself, until it's paused" {
  tab = open_tab("/")
  wait(1050ms)
  tab.click("Pause")
  expect shown_clock(tab) == "09:24:40"
  wait(5s)
  expect shown_clock(tab) == "09:24:40"
  tab.click("Skip 1 min")
  expect shown_clock(tab) == "09:25:40" and tab.is_visible("Play")
}

test "at 60× a minute takes a second" {
  tab = open_paused()
  tab.click("60×")
  tab.click("Play")
  wait(1010ms)
  expect shown_clock(tab) == "09:25:30"
}

test "it starts paused for someone who has asked for less motion" {
  tab = open_blank_tab()
  tab.set_reduced_motion(true)
  tab.visit("/")
  wait(1s)
  expect shown_clock(tab) == "09:24:30"
}

test "the day ends with nothing missing, and a new one can be started" {
  set_time_limit(120s)
  tab = open_paused()
  tab.click("End the day")
  expect tab.texts(css(".figures .final dd")) == ["16:59", "480 minutes reported"]
  expect tab.texts(css(".figures .missing .figure")) == ["$0.00"]
  expect tab.is_visible("The day is over.")
  expect tab.is_disabled("Play") and tab.is_disabled("Skip 1 min")
  tab.click("New day")
  expect shown_clock(tab) == "09:24:30" and tab.is_enabled("Play")
}

test "a new day looks the same whatever was done to the one before" {
  set_time_limit(120s)
  (used, untouched) = (open_paused(), open_paused())
  for label in [
    "Mall connected", "Long outage", "Network jam", "1 min", "Skip 1 min", "Retry storm",
    "Later minute", "Read it now", "09:00 hour",
  ] {
    used.click(label)
  }

  for field in [
    "Wait for stragglers",
    "Sales sent twice",
    "Read at",
    "Minute, store or cause",
    "Minute or state",
  ] {
    used.type(field, "0")
  }

  for table in ["#corrections", "#totals"] {
    used.click(css("{table} th button", text: "Minute"))
    used.click(css("{table} nav button", text: "2"))
  }

  for tab in [used, untouched] { tab.click("New day") }
  expect used.screen() == untouched.screen()
}

test "a new day keeps the speed and the pause, but not the wait or what was picked" {
  tab = open_paused()
  tab.click("60×")
  tab.type("Wait for stragglers", "0")
  pick(tab, "09:03")
  tab.click("09:00 hour")
  read_at(tab, "09:05")
  tab.click("New day")
  expect tab.is_visible("Play") and tab.attribute("60×", "aria-pressed") == "true"
  expect tab.value("Wait for stragglers") == "40"
  expect text_of(tab, "#question") == "Why did 09:16 change?"
  expect text_of(tab, "#inspector :is(.final, .sum) b") == "$544.89 | $902.52"
  expect text_of(tab, "#account h3") == "Whole day, since it was read"
  expect text_of(tab, "#account li:is(.as-read, .sum)")
    == "As read at 09:19:00 (Provisional) $12,349.19 | Now, at 09:24:30 (Provisional) $16,404.62"
}

test "the headline figures are the morning's" {
  tab = open_paused()
  expect tab.texts(css(".figures dd")) == [
    "09:23:38", "52 s behind the clock",
    "09:22", "23 minutes reported",
    "$126.32", "5 sales still to come",
    "$653.09", "in 22 corrections",
    "31", "642 sales counted once",
  ]
}

// The proofs stop at a Day, and a handler could still put another day in its place.
test "no switch, setting or incident takes back the watermark or anything that was reported" {
  tab = open_paused()
  tab.click("Skip 1 min")
  reports = css(".clock, .figures dd, #totals td, #corrections td, #inspector li")
  before = tab.texts(reports)
  expect before[0] == "09:25:30" and before.size > 100

  for label in [
    "Retry storm", "Network jam", "Short outage", "Long outage", "Mall connected", "Mall connected",
    "1 min", "10 min", "60×",
  ] {
    tab.click(label)
    expect tab.texts(reports) == before
  }

  tab.type("Wait for stragglers", "0")
  tab.type("Sales sent twice", "100")
  tab.click(css(".series-0 .choice:last-child"))
  expect tab.texts(reports) == before
}

fn tip_of(tab: BrowserTab, selector: Str) -> Text {
  tab.attribute(css(selector), "data-tip") else panic("it has no tooltip")
}

test "whatever a tooltip says, the keyboard can find out too" {
  set_time_limit(120s)
  tab = open_paused()

  // Tab stops at every tooltip but those of the lanes' dots and the chart's.
  expect tab.count(css("[data-tip]:not(button), [data-tip][tabindex='-1']"))
    == tab.count(css(".lane .dot, .choice"))

  for section in 0..tab.count(css("summary")) {
    tab.press_in(css("details:nth-of-type({section + 1}) summary"), "enter")
  }

  var seen = List<Text>()
  for bar in 1..=tab.count(css(".minute")) {
    tab.press_in(css(".minute:nth-child({bar})"), "enter")
    seen.append(tab.texts(css("#inspector li")))
  }

  for store in Store.all {
    dots = ".lane-{store.name} .dot"
    for dot in 1..=tab.count(css(dots)) {
      expect seen.has("{store.label}: {tip_of(tab, "{dots}:nth-last-child({dot})")}")
    }
  }

  for limit in ["1 min", "3 min", "10 min"] {
    tab.press_in(limit, "enter")
    for seconds in 0..=120 by 10 {
      tab.type("Wait for stragglers", "{seconds}")
      expect text_of(tab, ".readout li:last-child").cut(':').1
        == tip_of(tab, ".choice[aria-pressed=true]").cut(':').1
    }
  }
}

test "the page fits a phone and a tablet" {
  tab = open_paused()
  tab.resize(each(340, 390, 820), 800)
  expect not tab.overflows_horizontally(css("html"))
}

test "the page survives someone who clicks and types at random" {
  set_time_limit(120s)
  open_paused().run_random_steps(60)
}
