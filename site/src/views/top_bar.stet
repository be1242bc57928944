// The title, the simulated clock and the controls for time.
import icons { Icon }
import ../report/format
import ../session { Speed }

pub view TopBar() {
  <header class="top-bar">
    <hgroup>
      <h1>"Late Data Monitor"</h1>
      <p>
        "When is a minute's total final, and why did it change afterward? "
        <button class="link" on.click={session.go_to_report()}>
          "Explain an analyst's report"<Icon name={icons.arrow_down}/>
        </button>
      </p>
    </hgroup>
    <div class="row">
      <span class="clock" role="timer" aria-label="Simulated time">
        {format.clock(session.day.now())}
      </span>
      <Playback/>
      <button class="ghost" on.click={session.start_new_day()}>
        <Icon name={icons.rotate_ccw}/>"New day"
      </button>
      <button class="ghost" on.click={session.show_guide(true)}>
        <Icon name={icons.book_open}/>"How it works"
      </button>
    </div>
  </header>
}

view Playback() {
  live is_over = session.day.is_over()

  <button class="primary play" disabled={@is_over} on.click={session.toggle_pause()}>
    if session.is_playing {
      <Icon name={icons.pause}/>"Pause"
    } else {
      <Icon name={icons.play}/>"Play"
    }
  </button>
  <div class="segmented" role="group" aria-label="Speed">
    for speed in Speed.all {
      <button aria-pressed={speed == session.speed} on.click={session.set_speed(speed)}>
        "{speed.factor}×"
      </button>
    }
  </div>
  <button class="ghost" disabled={@is_over} on.click={session.skip(60)}>
    <Icon name={icons.step_forward}/>"Skip 1 min"
  </button>
  <button class="ghost" disabled={@is_over} on.click={session.skip_to_close()}>
    <Icon name={icons.moon}/>"End the day"
  </button>
}
