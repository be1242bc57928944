import test_tabs { BrowserTab, css, open_tab }

// Opens the page and pauses it at once, at 09:24:30. The figures that the tests expect of that
// moment were added up apart from the page, from a printout of the morning's sales.
pub fn open_paused() -> BrowserTab {
  tab = open_tab("/")
  tab.click("Pause")
  tab
}

// Reads a percentage from an element's style, to one decimal place.
pub fn style_percent(tab: BrowserTab, selector: Str, property: Str) -> Text {
  style = tab.attribute(css(selector), "style") else panic("it has no style")
  for declaration in style.split(';') {
    (name, some(value)) = declaration.cut(':') else continue
    if name.trim() == property {
      return (value.cut('%').0.trim().to_float() else panic("it isn't a number")).to_fixed(1)
    }
  }

  panic("it doesn't set that property")
}

pub fn skip_minutes(tab: BrowserTab, count: Int) {
  for _ in 0..count { tab.click("Skip 1 min") }
}

pub fn text_of(tab: BrowserTab, selector: Str) -> Text { tab.texts(css(selector)).join(" | ") }

pub fn shown_watermark(tab: BrowserTab) -> Text { text_of(tab, ".figures .watermark .figure") }

pub fn pick(tab: BrowserTab, minute: Str) {
  tab.type("Minute or state", minute)
  tab.click(css("#totals td button", text: minute))
}

pub fn read_at(tab: BrowserTab, time: Str) {
  tab.type("Read at", time)
  tab.press("enter")
}

pub fn report_rows(tab: BrowserTab) -> List<Text> {
  tab.texts(css("#report td")).chunks(4).map(cells => cells.join(" | "))
}
