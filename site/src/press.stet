// A press of the mouse or a finger. It's lost if its control moves before it ends, so the two
// things that could move a control wait for it here.
//
// - Taking a typed time changes the report's size. Any press can cause that, by leaving the field,
//   but so can the keyboard. So it waits for whichever press is down, if one is.
// - The playing day moves things all the time, and shouldn't stop for every press or slider. So it
//   waits only for a press on a control that asks it to.

var is_down = false

// A tap takes the focus only once the finger has lifted, between a mousedown and a mouseup.
task follow {
  loop {
    await Window.wait_for(["pointerdown", "mousedown"])
    @is_down = true
    await next_release()
    @is_down = false
  }
}

pub fn wait_if_down() { await until not @is_down }

// A control calls this as it's pressed, and the day stands still while it's running. It can't go by
// `is_down`, since the control hears of the press before the window does.
pub action hold_day() {
  skip if running

  await next_release()
}

// By then the browser has settled what was clicked, though it hasn't yet sent the click.
fn next_release() {
  await Window.wait_for(["pointerup", "mouseup", "pointercancel", "contextmenu", "blur"])
}
