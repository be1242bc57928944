import test_tabs { css, open_tab }
import ./page_helpers { open_paused, shown_clock }

with test_tabs

test "the keys switch a store, skip a minute and play" {
  tab = open_paused()
  tab.press("3")
  expect not tab.is_checked("Harbor connected")
  tab.press("3")
  expect tab.is_checked("Harbor connected")
  tab.press("s")
  expect shown_clock(tab) == "09:25:30"
  tab.press("p")
  expect tab.is_visible("Pause")
}

test "they do nothing while a search is being typed" {
  tab = open_paused()
  tab.press_in("Minute or state", "1")
  expect tab.is_checked("Airport connected")
}

test "a store's key that's held down switches it off, and leaves it off" {
  tab = open_paused()
  tab.key_down("5")
  tab.key_repeat("5")
  tab.key_up("5")
  expect not tab.is_checked("Summit connected")
}

test "the key for a disabled Play button doesn't pause the next day" {
  set_time_limit(120s)
  tab = open_tab("/")
  tab.click("End the day")
  tab.press("p")
  tab.click("New day")
  expect tab.is_visible("Pause")
}

fn control_for(shortcut: Shortcut) -> Text {
  match shortcut {
    :pause => css(".play")
    :skip => "Skip 1 min"
    :help => "How it works"
    :switch(store) => "{store.label} connected"
  }
}

test "each key, even if it's held, does what one click does, but skipping repeats" {
  set_time_limit(120s)
  command = all()[each(0..all().size)]
  (pressed, clicked) = (open_paused(), open_paused())
  pressed.key_down(command.keys)
  pressed.key_repeat(command.keys)
  pressed.key_up(command.keys)
  clicked.click(control_for(command.id))
  if command.id == :skip { clicked.click(control_for(command.id)) }
  expect pressed.screen() == clicked.screen()
}

test "no key does anything while its control is disabled, on that day or the next" {
  set_time_limit(120s)
  (pressed, untouched) = (open_paused(), open_paused())
  for tab in [pressed, untouched] { tab.click("End the day") }
  disabled = all().filter(command => pressed.is_disabled(control_for(command.id)))
  expect disabled.size == 7
  for command in disabled { pressed.press(command.keys) }
  expect pressed.screen() == untouched.screen()
  for tab in [pressed, untouched] { tab.click("New day") }
  expect pressed.screen() == untouched.screen()
}
