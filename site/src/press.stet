// A press of the mouse or a finger. It's lost if its control moves before it ends, so whatever
// would move the control waits.

pub var is_down = false

// A tap takes the focus only once the finger has lifted, between a mousedown and a mouseup.
task follow {
  loop {
    await Window.wait_for(["pointerdown", "mousedown"])
    @is_down = true
    await wait_for_end()
    @is_down = false
  }
}

// By then the browser has settled what was clicked, though it hasn't yet sent the click.
pub fn wait_for_end() {
  await Window.wait_for(["pointerup", "mouseup", "pointercancel", "contextmenu", "blur"])
}
