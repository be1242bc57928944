import test_tabs { BrowserTab, css, open_tab, role }

// Opens the page and pauses it at once, at 09:24:30. The figures that the tests expect of that
// moment were added up apart from the page, from a printout of the morning's sales.
pub fn open_paused() -> BrowserTab {
  tab = open_tab("/")
  tab.click("Pause")
  tab
}

// Reads a percentage from an element's style, to one decimal place.
pub fn style_percent(tab: BrowserTab, selector: Str, property: Str) -> Text {
  style = tab.attribute(css(selector), "style") else panic("it has no style")
  for declaration in style.split(';') {
    (name, some(value)) = declaration.cut(':') else continue
    if name.trim() == property {
      return (value.cut('%').0.trim().to_float() else panic("it isn't a number")).to_fixed(1)
    }
  }

  panic("it doesn't set that property")
}

pub fn skip_minutes(tab: BrowserTab, count: Int) {
  for _ in 0..count { tab.click("Skip 1 min") }
}

pub fn text_of(tab: BrowserTab, selector: Str) -> Text { tab.texts(css(selector)).join(" | ") }

pub fn shown_clock(tab: BrowserTab) -> Text { tab.texts(role(:timer)).join(" | ") }

pub fn shown_watermark(tab: BrowserTab) -> Text { text_of(tab, ".figures .watermark .figure") }

pub fn pick(tab: BrowserTab, minute: Str) {
  tab.type("Minute or state", minute)
  tab.click(css("#totals td button", text: minute))
}

pub fn read_at(tab: BrowserTab, time: Str) {
  tab.type("Read at", time)
  tab.press("enter")
}

pub fn report_rows(tab: BrowserTab) -> List<Text> {
  tab.texts(css("#report td")).chunks(4).map(cells => cells.join(" | "))
}

pub const copy_minute_button = "Copy a reply for the analyst"
pub const copy_account_button = "Copy this account for the analyst"

// Copies the reply for the minute that's picked.
pub fn copy_minute(tab: BrowserTab) -> Text { copy_by(tab, copy_minute_button) }

// Copies the reply for the report's row that's picked.
pub fn copy_account(tab: BrowserTab) -> Text { copy_by(tab, copy_account_button) }

fn copy_by(tab: BrowserTab, button: Str) -> Text {
  tab.click(button)
  tab.copied() else panic("nothing was copied")
}
