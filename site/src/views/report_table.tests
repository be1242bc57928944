import test_tabs { becomes_true, css }
import ../page_helpers { open_paused, read_at, report_rows, skip_minutes, text_of }

with test_tabs

test "it opens on the first hour and the whole day, as they were read at 09:19:00" {
  tab = open_paused()
  figures =
    "$11,205.37 Provisional Without Harbor for 3 minutes | +$4,219.06 | $15,424.43 Provisional"
  expect report_rows(tab) == ["09:00 hour | {figures}", "Whole day | {figures}"]
  expect text_of(tab, "#report [aria-current=true]") == "Whole day"
}

test "a warning as read stays after its store has caught up" {
  tab = open_paused()
  tab.click("Mall connected")
  skip_minutes(tab, 10)
  tab.click("Read it now")
  as_read = "$20,074.80 Provisional Without Mall for 9 minutes"
  expect report_rows(tab)[1] == "Whole day | {as_read} | No change | {as_read}"

  tab.click("Mall connected")
  skip_minutes(tab, 1)
  expect report_rows(tab)[1] == "Whole day | {as_read} | +$1,968.95 | $22,043.75 Provisional"
}

test "a day without Harbor is read at noon, and while Harbor was uploading" {
  set_time_limit(120s)
  tab = open_paused()
  tab.click("Harbor connected")
  tab.click("End the day")
  read_at(tab, "12:00")
  var rows = report_rows(tab)
  expect rows.size == 9 and rows.all(row => row.ends_with(" Final"))
  expect rows[1]
    == "10:00 hour | $29,168.77 Final Without Harbor for 60 minutes | +$8,996.06 | $38,164.83 Final"
  expect rows[2].starts_with("11:00 hour | $28,735.14 Provisional Without Harbor for 59 minutes |")
  expect rows[3] == "12:00 hour | $0.00 Provisional | +$38,662.93 | $38,662.93 Final"
  expect rows[4] == "13:00 hour | $0.00 Not begun | +$37,558.86 | $37,558.86 Final"
  expect rows[8]
    == "Whole day | $90,023.13 Provisional Without Harbor for 155 minutes | +$208,722.10 | $298,745.23 Final"

  // A total that's final without a store doesn't get the color of one that's simply final.
  expect text_of(tab, "#report .badge.warning") == "Final | Final"
  expect tab.count(css("#report .badge.success")) == 9

  read_at(tab, "17:01")
  rows = report_rows(tab)
  expect rows[1] == "10:00 hour | $38,164.83 Final | No change | $38,164.83 Final"
  expect rows[8].starts_with("Whole day | $289,696.10 Provisional Without Harbor for 64 minutes |")

  tab.click("10:00 hour")
  expect text_of(tab, "#report [aria-current=true]") == "10:00 hour"
  tab.click("New day")
  expect tab.value("Read at") == "09:19:00" and report_rows(tab).size == 2
  expect text_of(tab, "#report [aria-current=true]") == "Whole day"
}

test "a full day's report fits each screen, and picking a row brings its account into view" {
  set_time_limit(120s)
  tab = open_paused()
  for store in ["Airport", "Downtown", "Harbor", "Mall"] { tab.click("{store} connected") }
  tab.click("End the day")
  read_at(tab, "16:30")
  for width in [340, 390, 720, 1280] {
    tab.resize(width, 800)
    tab.click("09:00 hour")
    expect not tab.overflows_horizontally(css("html"))
      and not tab.overflows_horizontally(css(".report"))
    expect tab.bounding_boxes(css("#report td b")).all(total => total.height < 30.0)
    expect becomes_true(2s, () => 0.0 <= tab.bounding_box(css("#account figure")).y < 700.0)
  }
}
