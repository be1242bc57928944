// A press does what its control says, though the page may change as it lands. These run in
// Chromium, since it takes a layout for a control to move.
import test_tabs { BrowserTab, css, open_blank_tab, wait }
import ./page_helpers { copy_account_button, copy_minute_button, shown_clock, text_of }

with test_tabs

type Pointer = mouse | finger

fn open_for(pointer: Pointer) -> BrowserTab {
  tab = open_blank_tab()
  if pointer == :finger {
    tab.add_touch_screen()
    tab.resize(390, 800)
  }

  tab.set_reduced_motion(true)
  tab.visit("/")
  tab
}

// Presses and releases at one place on the screen, whatever has moved there by then.
fn press(tab: BrowserTab, pointer: Pointer, target: Str) {
  if pointer == :finger { return tab.tap(target) }

  tab.hover(target)
  tab.pointer_down()
  tab.pointer_up()
}

test "one press takes a typed time and copies its account" {
  pointer = each(Pointer.mouse, Pointer.finger)
  tab = open_for(pointer)
  press(tab, pointer, "Explain an analyst's report")
  press(tab, pointer, copy_account_button)
  tab.type("Read at", "09:10")
  press(tab, pointer, copy_account_button)
  expect tab.copied() == """
    Whole day, as read at 09:10:00: $6,596.87, Provisional.
    +$78.17: 3 sales already made, in minutes that were provisional
    +$8,749.39: 368 sales made since
    Now, at 09:24:30: $15,424.43, Provisional. No final minute lacks a store.
    """
}

test "one press takes a typed time and picks a row" {
  set_time_limit(120s)
  pointer = each(Pointer.mouse, Pointer.finger)
  tab = open_for(pointer)
  for _ in 0..60 { tab.press("s") }
  tab.type("Read at", "09:10")
  press(tab, pointer, "10:00 hour")
  expect text_of(tab, "#account h3") == "10:00 hour, since it was read"
  expect tab.texts(css("#account li")) == [
    "As read at 09:10:00 (Not begun) $0.00",
    "697 sales made since +$15,932.25",
    "Now, at 10:24:30 (Provisional) $15,932.25",
  ]
}

test "one press refuses a typed time and copies the account as it was" {
  pointer = each(Pointer.mouse, Pointer.finger)
  tab = open_for(pointer)
  tab.type("Read at", "noon")
  press(tab, pointer, copy_account_button)
  expect text_of(tab, "#report [role=alert]")
    == "That isn't a time such as 09:15 or 09:15:30. It's still read at 09:19:00."
  expect tab.copied()?.starts_with("Whole day, as read at 09:19:00: $11,205.37, Provisional.")
    == true
}

// Each time is taken after the one before it, so that the panel grows or shrinks under the press.
test "whatever is pressed after a time is typed, it's as if Enter had come first" {
  set_time_limit(240s)
  pointer = each(Pointer.mouse, Pointer.finger)
  (hasty, careful) = (open_for(pointer), open_for(pointer))
  for (time, control) in [
    ("09:18:52", "09:15 +$108.84"),
    ("09:00", "09:00 hour"),
    ("09:19", "Whole day"),
    ("09:24", copy_account_button),
    ("09:19", css("#corrections nav button", text: "2")),
    ("09:05", css("#totals td button", text: "09:22")),
    ("09:19", copy_minute_button),
    ("09:10", "Minute or state"),
    ("09:19", "Mall connected"),
    ("noon", "Read it now"),
    ("09:25", "Skip 1 min"),
    ("09:10", "New day"),
  ] {
    careful.type("Read at", time)
    careful.press("enter")
    press(careful, pointer, control)
    hasty.type("Read at", time)
    press(hasty, pointer, control)
    expect hasty.screen() == careful.screen() and hasty.copied() == careful.copied()
    expect hasty.is_focused(control) == careful.is_focused(control)
  }
}

test "a press on a minute that the typed time no longer offers picks no other" {
  pointer = each(Pointer.mouse, Pointer.finger)
  tab = open_for(pointer)
  tab.type("Read at", "09:21")
  press(tab, pointer, "09:17 +$207.38")
  expect text_of(tab, ".most-changed button") == "09:19 +$23.56"
  expect text_of(tab, "#question") == "Why did 09:17 change?"
}

test "a press copies the account that then shows, though the day is playing" {
  pointer = each(Pointer.mouse, Pointer.finger)
  tab = open_for(pointer)
  tab.click("Read it now")
  tab.click("60×")
  tab.click("Play")
  tab.hover(copy_account_button)
  if pointer == :mouse {
    tab.pointer_down()
  } else {
    tab.finger_down(copy_account_button, 20.0, 10.0)
  }

  wait(300ms)
  shown = text_of(tab, "#account .sum b")
  if pointer == :mouse { tab.pointer_up() } else { tab.finger_up() }
  expect tab.copied()?.contains(": {shown}, Provisional. No final minute") == true
  wait(300ms)
  expect text_of(tab, "#account .sum b") != shown
}

test "the day stands still while a copy button is held, and goes on though it's let go elsewhere" {
  tab = open_for(:mouse)
  tab.hover(copy_minute_button)
  tab.press("p")
  tab.pointer_down()
  wait(2s)
  expect shown_clock(tab) == "09:24:30"
  tab.hover(css("#question"))
  tab.pointer_up()
  wait(1050ms)
  expect shown_clock(tab) == "09:24:40" and tab.copied() is none
}
