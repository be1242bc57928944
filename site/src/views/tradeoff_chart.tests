import test_tabs { BoundingBox, BrowserTab, css }
import ../page_helpers { open_paused, skip_minutes, style_percent, text_of }

with test_tabs

// The 23 final minutes waited 70.09 s on average, and $653.09 of their $14,571.58 came late.
test "the chart shows what really happened, on the curve of the settings that were used" {
  tab = open_paused()
  expect tab.texts(css(".readout li")) == [
    "What really happened: final after 1 min 10 s, 4.48% short",
    "Your settings, if used all day: final after 1 min 10 s, 4.48% short",
  ]
  expect tab.texts(css(".delay-mark span")).last() == "180 s"
  expect tab.texts(css(".error-mark span")).last() == "12%"
  for marker in [".plot .actual", ".choice[aria-pressed=true]"] {
    expect style_percent(tab, marker, "left") == "38.9"
    expect style_percent(tab, marker, "top") == "62.7"
  }

  points = tab.attribute(css(".is-chosen polyline"), "points") else panic("it has no points")
  (x, y) = points.split(' ').list()[4].cut(',')
  expect x.starts_with("38.9") and y?.starts_with("62.65") == true
}

test "clicking a dot takes its settings, and doesn't rewrite what happened" {
  tab = open_paused()
  tab.click(css(".series-2 .choice:last-child"))
  expect tab.value("Wait for stragglers") == "120"
  expect tab.attribute("10 min", "aria-pressed") == "true"
  expect text_of(tab, ".readout li:first-child").ends_with("4.48% short")
  expect text_of(tab, ".readout li:last-child").ends_with("0.00% short")
}

test "going on without an offline store raises the error, and says what's still to come" {
  tab = open_paused()
  tab.click("Mall connected")
  skip_minutes(tab, 10)
  expect text_of(tab, ".readout li:first-child")
    == "What really happened: final after 1 min 20 s, 8.66% short, with $1,025.39 still to come"
  tab.click("Mall connected")
  skip_minutes(tab, 1)
  expect text_of(tab, ".readout li:first-child").ends_with(", 8.32% short")
}

test "after a change of settings, each line under the chart has its own error" {
  tab = open_paused()
  tab.type("Wait for stragglers", "0")
  tab.click("1 min")
  tab.click("Mall connected")
  skip_minutes(tab, 5)
  expect tab.texts(css(".readout li")) == [
    "What really happened: final after 1 min, 7.43% short, with $517.65 still to come",
    "Your settings, if used all day: final after 17 s, 12.76% short, with $517.65 still to come",
  ]
}

test "the axis and the dots don't call the whole shortfall corrected" {
  tab = open_paused()
  expect text_of(tab, ".key .axis-title") == "↑ Revenue missing when called final"
  expect tab.name_of(css(".series-0 .choice:first-of-type"))
    == "Wait 0 s, idle after 1 min: final after 16 s, 10.90% short, with $62.97 still to come"
}

test "the lines under the chart keep their height when something is still to come" {
  set_time_limit(120s)
  tab = open_paused()
  tab.resize(each(340, 390, 700, 1240), 2400)
  height = tab.bounding_box(css(".readout")).height
  tab.type("Wait for stragglers", "0")
  expect text_of(tab, ".readout li:last-child").ends_with("still to come")
  expect tab.bounding_box(css(".readout")).height == height
}

// By then a 3-minute limit has reported 33 minutes, and a 10-minute one still only 23.
test "a setting that's still waiting for an offline store is drawn as the slower one" {
  tab = open_paused()
  tab.click("Mall connected")
  skip_minutes(tab, 3)
  tab.click("Airport connected")
  skip_minutes(tab, 7)
  places = [1, 2].filter_map(series => {
    style_percent(tab, ".series-{series} .choice:nth-of-type(5)", "left").to_float()
  })

  expect places[0] < places[1]
}

// Clicks whatever is on top at the middle of a dot.
fn click_middle(tab: BrowserTab, dot: BoundingBox) {
  panel = tab.bounding_box(css("#tradeoff"))
  (x, y) = (dot.x + dot.width / 2.0, dot.y + dot.height / 2.0)
  tab.point_at(css("#tradeoff"), x - panel.x, y - panel.y)
  tab.pointer_down()
  tab.pointer_up()
}

test "on a phone, clicking the dot for 80 seconds doesn't take its neighbor's wait" {
  tab = open_paused()
  tab.resize(390, 2400)
  click_middle(tab, tab.bounding_box(css(".series-1 .choice:nth-of-type(9)")))
  expect tab.value("Wait for stragglers") == "80"
}

test "a click on any dot takes the settings of a dot that's drawn under the pointer" {
  set_time_limit(120s)
  tab = open_paused()
  tab.resize(each(390, 1280), 2400)
  dots = tab.bounding_boxes(css(".choice"))
  expect dots.size == 39
  for dot in dots {
    click_middle(tab, dot)
    taken = tab.bounding_box(css(".choice[aria-pressed=true]"))

    // A dot's radius is 4 pixels, and the pointer's place is rounded to a whole one.
    expect (taken.x - dot.x).hypot(taken.y - dot.y) <= 5.5
  }
}
