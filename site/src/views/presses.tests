// A press does what its control says, though the page may change as it lands. These run in
// Chromium, since it takes a layout for a control to move.
import test_tabs { BrowserTab, css, open_blank_tab }
import ../page_helpers { text_of }

with test_tabs

const copy_account = "Copy this account for the analyst"

type Pointer = mouse | finger

fn open_for(pointer: Pointer) -> BrowserTab {
  tab = open_blank_tab()
  if pointer == :finger {
    tab.add_touch_screen()
    tab.resize(390, 800)
  }

  tab.set_reduced_motion(true)
  tab.visit("/")
  tab
}

// Presses and releases at one place on the screen, whatever has moved there by then.
fn press(tab: BrowserTab, pointer: Pointer, target: Str) {
  if pointer == :finger { return tab.tap(target) }

  tab.hover(target)
  tab.pointer_down()
  tab.pointer_up()
}

test "one press takes a typed time and copies its account" {
  pointer = each(Pointer.mouse, Pointer.finger)
  tab = open_for(pointer)
  press(tab, pointer, "Explain an analyst's report")
  press(tab, pointer, copy_account)
  tab.type("Read at", "09:10")
  press(tab, pointer, copy_account)
  expect tab.copied() == """
    Whole day, as read at 09:10:00: $6,596.87, Provisional.
    +$78.17: 3 sales already made, in minutes that were provisional
    +$8,749.39: 368 sales made since
    Now, at 09:24:30: $15,424.43, Provisional. No final minute lacks a store.
    """
}

test "one press takes a typed time and picks a row" {
  set_time_limit(120s)
  pointer = each(Pointer.mouse, Pointer.finger)
  tab = open_for(pointer)
  for _ in 0..60 { tab.press("s") }
  tab.type("Read at", "09:10")
  press(tab, pointer, "10:00 hour")
  expect text_of(tab, "#account h3") == "10:00 hour, since it was read"
  expect tab.texts(css("#account li")) == [
    "As read at 09:10:00 (Not begun) $0.00",
    "697 sales made since +$15,932.25",
    "Now, at 10:24:30 (Provisional) $15,932.25",
  ]
}

test "one press refuses a typed time and copies the account as it was" {
  pointer = each(Pointer.mouse, Pointer.finger)
  tab = open_for(pointer)
  tab.type("Read at", "noon")
  press(tab, pointer, copy_account)
  expect text_of(tab, "#report [role=alert]")
    == "That isn't a time such as 09:15 or 09:15:30. It's still read at 09:19:00."
  expect tab.copied()?.starts_with("Whole day, as read at 09:19:00: $11,205.37, Provisional.")
    == true
}
