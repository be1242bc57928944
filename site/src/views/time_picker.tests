import test_tabs { css, wait }
import ../page_helpers { open_paused, read_at, report_rows, skip_minutes, text_of }

with test_tabs

const slider = "Slide to the reading time"

test "a time that's refused gets a reason, and leaves the report as it was" {
  tab = open_paused()
  before = report_rows(tab)
  for (text, reason) in [
    ("09:24:31", "The clock had only reached 09:24:30."),
    ("08:59", "That's before the stores opened, at 09:00:00."),
    ("09:10:60", "That isn't a time such as 09:15 or 09:15:30."),
    ("noon", "That isn't a time such as 09:15 or 09:15:30."),
  ] {
    read_at(tab, text)
    expect text_of(tab, "#report [role=alert]") == "{reason} It's still read at 09:19:00."
    expect report_rows(tab) == before and tab.value(slider) == "1140"
  }

  read_at(tab, "09:00")
  expect tab.count(css("#report [role=alert]")) == 0
  expect report_rows(tab)[1]
    == "Whole day | $0.00 Provisional | +$15,424.43 | $15,424.43 Provisional"
}

test "the field, the slider and the button follow each other" {
  tab = open_paused()
  read_at(tab, "9:10")
  expect tab.value("Read at") == "09:10:00" and tab.value(slider) == "600"
  read_at(tab, "noon")
  tab.type(slider, "1133")
  expect tab.value("Read at") == "09:18:53" and tab.count(css("#report [role=alert]")) == 0
  expect report_rows(tab)[1].contains("$11,034.20 Provisional Without Harbor for 3 minutes")
  tab.press_in(slider, "left")
  expect report_rows(tab)[1].contains("$11,034.20 Provisional Without Harbor for 2 minutes")
  skip_minutes(tab, 1)
  tab.click("Read it now")
  expect tab.value("Read at") == "09:25:30" and tab.value(slider) == "1530"
}

test "as the day plays, the total now keeps up, and the reading and a half-typed time stay" {
  tab = open_paused()
  tab.click("Read it now")
  tab.click("Play")
  tab.type("Read at", "09:1")
  wait(2s)
  expect report_rows(tab)[1].starts_with("Whole day | $15,424.43 Provisional | +$")
  expect tab.value("Read at") == "09:1" and tab.value(slider) == "1470"
}

test "a typed time is taken on leaving the field, and its digits don't switch stores" {
  tab = open_paused()
  tab.type("Read at", "09:1")
  tab.press("3")
  tab.press("tab")
  expect tab.value("Read at") == "09:13:00" and tab.is_checked("Harbor connected")
}
