import test_tabs { css }
import ../page_helpers { open_paused, style_percent }

with test_tabs

test "each bar has its minute's total, state and corrections" {
  tab = open_paused()
  expect tab.texts(css(".minute .name"))[7..] == ["09:21", "09:22", "09:23", "09:24"]
  expect tab.texts(css(".minute .total"))[7..] == ["$736.72", "$618.98", "$604.87", "$247.98"]
  expect tab.texts(css(".minute .state"))[7..]
    == ["Final", "Corrected", "Provisional", "Provisional"]
  expect tab.texts(css(".minute .added"))
    == ["+$108.84", "+$143.63", "+$207.38", "+$23.56", "+$42.14"]
}

test "the parts of a bar are drawn to a scale of $1,000" {
  tab = open_paused()

  // The fourth bar is 09:17, which was final at $590.33 and then gained $207.38.
  expect style_percent(tab, ".minute:nth-child(4) .counted", "height") == "59.0"
  expect style_percent(tab, ".minute:nth-child(4) .late", "height") == "20.7"
  expect style_percent(tab, ".minute:nth-child(4) .missing", "height") == "0.0"
  expect style_percent(tab, ".minute:last-child .missing", "height") == "6.3"
}

test "the watermark's line crosses 09:23 at 38 seconds, and the clock's crosses 09:24 at 30" {
  tab = open_paused()
  bar = tab.bounding_box(css(".minute:nth-child(10)"))
  band = tab.bounding_box(css(".bars .waiting"))
  expect ((band.x - bar.x) / bar.width * 60.0).round() == 38.0
  expect ((band.x + band.width - bar.x) / bar.width * 60.0).round() == 90.0
}

test "neither line strikes through the newest totals as the page opens" {
  tab = open_paused()
  lines = tab.bounding_box(css(".bars .waiting"))
  for total in ["$604.87", "$247.98"] {
    expect not lines.overlaps(tab.bounding_box(css(".minute .total", text: total)))
  }
}

// The outage leaves the watermark among older and taller bars, and then adds corrections to them.
test "no line reaches any of a bar's labels, at any width, through an outage" {
  set_time_limit(120s)
  tab = open_paused()
  tab.resize(each(340, 820, 1280), 900)
  for minute in 0..10 {
    if minute is 0 | 6 { tab.click("Mall connected") }
    labels = tab.bounding_boxes(css(".minute span:not(.pile, .part)"))
    expect labels.size >= 12
    for lines in tab.bounding_boxes(css(".waiting")) {
      expect not labels.any(label => label.overlaps(lines))
    }

    tab.click("Skip 1 min")
  }
}
