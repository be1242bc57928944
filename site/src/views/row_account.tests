import test_tabs { BrowserTab, css }
import ../page_helpers { copy_account, open_paused, read_at, skip_minutes, text_of }

with test_tabs

test "it opens on the whole day's change since 09:19:00" {
  tab = open_paused()
  expect tab.texts(css("#account li")) == [
    "As read at 09:19:00 (Provisional) $11,205.37",
    "13 sales from Harbor, held up by an outage, in final minutes +$388.31",
    "1 sale from Summit, slow on the network, in final minutes +$50.39",
    "12 sales already made, in minutes that were provisional +$320.17",
    "145 sales made since +$3,460.19",
    "Now, at 09:24:30 (Provisional) $15,424.43",
  ]
  expect text_of(tab, ".most-changed button") == "09:17 +$207.38 | 09:16 +$122.48 | 09:15 +$108.84"
  expect tab.count(css("#account .unchanged, #account .lacking")) == 0
  expect copy_account(tab) == """
    Whole day, as read at 09:19:00: $11,205.37, Provisional. It lacked Harbor for 3 minutes.
    +$388.31: 13 sales from Harbor, held up by an outage, in final minutes
    +$50.39: 1 sale from Summit, slow on the network, in final minutes
    +$320.17: 12 sales already made, in minutes that were provisional
    +$3,460.19: 145 sales made since
    Now, at 09:24:30: $15,424.43, Provisional. No final minute lacks a store.
    """
}

test "a report that has just been read hasn't changed, and one that lacks a store will" {
  tab = open_paused()
  tab.click("Mall connected")
  skip_minutes(tab, 10)
  tab.click("Read it now")
  expect text_of(tab, "#account p")
    == "Nothing has changed in its total since it was read. | It lacks Mall for 9 minutes, so expect more."
  expect tab.count(css(".most-changed")) == 0
  expect copy_account(tab) == """
    Whole day, as read at 09:34:30: $20,074.80, Provisional. It lacked Mall for 9 minutes.
    Nothing has changed in its total since it was read.
    Now, at 09:34:30: $20,074.80, Provisional. It lacks Mall for 9 minutes, so expect more.
    """

  tab.click("Mall connected")
  skip_minutes(tab, 1)
  expect tab.texts(css("#account li")) == [
    "As read at 09:34:30 (Provisional) $20,074.80",
    "48 sales from Mall, held up by an outage, in final minutes +$1,000.95",
    "1 sale from Harbor, slow on the network, in final minutes +$15.97",
    "1 sale from Airport, slow on the network, in final minutes +$8.47",
    "17 sales already made, in minutes that were provisional +$361.56",
    "27 sales made since +$582.00",
    "Now, at 09:35:30 (Provisional) $22,043.75",
  ]
}

test "the keyboard picks a row, and opens a minute that it offers" {
  tab = open_paused()
  tab.press_in("09:00 hour", "enter")
  expect text_of(tab, "#account h3") == "09:00 hour, since it was read"
  tab.press_in("09:15 +$108.84", "enter")
  expect text_of(tab, "#question") == "Why did 09:15 change?" and tab.is_focused(css("#inspector"))
}

fn percent_of_picture(tab: BrowserTab, selector: Str) -> F64 {
  whole = tab.bounding_box(css("#account figure")).width
  100.0 * tab.bounding_box(css("#account figure {selector}")).width / whole
}

test "the picture draws the total as read, and each reason, to scale" {
  tab = open_paused()
  expect percent_of_picture(tab, ".as-read").to_fixed(1) == "72.6"
  parts = [1, 2, 3, 4].map(place => percent_of_picture(tab, "i:nth-child({place})"))
  expect parts.map(part => (100.0 * part / parts.sum()).to_fixed(1))
    == ["9.2", "1.2", "7.6", "82.0"]
  read_at(tab, "09:00")
  expect percent_of_picture(tab, ".added").round() == 100.0
  expect percent_of_picture(tab, ".since").round() == 100.0
}
