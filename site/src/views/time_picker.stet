// The three ways to say when the report was read.
import ../press
import ../report/format
import ../report/reading_time { Refusal }
import ../rules/sales { Seconds }
import ../session

pub view TimePicker(now: Seconds) {
  var typed = format.clock(session.read_at)
  var refusal: Refusal? = none

  fn choose(second: Seconds) {
    session.set_read_at(second)
    @typed = format.clock(second)
    @refusal = none
  }

  fn choose_typed() {
    second = reading_time.parse(@typed, now) catch refused {
      @refusal = refused
      return
    }

    choose(second)
  }

  // A press elsewhere leaves the field as it begins, and a new time changes the panel's size.
  action choose_on_leaving() {
    restart if running

    await press.wait_if_down()
    choose_typed()
  }

  <form on.submit={choose_typed()}>
    <label>
      "Read at"
      <input
        autocomplete="off"
        enterkeyhint="go"
        aria-describedby="time-note"
        aria-invalid={@refusal is not none}
        value={edit @typed}
        on.change={choose_on_leaving()}
      />
    </label>
    <button type="button" on.click={choose(now)}>"Read it now"</button>
    <input
      type="range"
      aria-label="Slide to the reading time"
      aria-valuetext={format.clock(session.read_at)}
      min="0"
      max={now}
      value={session.read_at}
      on.input={choose(value)}
    />
    <p id="time-note">
      if @refusal is some(refusal) {
        <span role="alert">
          "{refusal.reason()} It's still read at {format.clock(session.read_at)}."
        </span>
      } else {
        "Type any time from {format.minute_name(0)} to the clock and press Enter, or slide to it."
      }
    </p>
  </form>
}
