// The page's state: the day that's being played, and how it's being played.
import ./press
import ./report/minutes
import ./report/reading { Period }
import ./rules/sales { Seconds, Store }
import ./rules/watermark { Policy }
import ./sim/day { Day }
import ./sim/incidents { Incident }
import ./sim/link { Percent }
import ./sim/opening

// `factor` is how many of the day's seconds pass in a real one.
pub table Speed | factor: Int {
  real          | 1
  brisk         | 10
  fast          | 60
}

// What she has picked to look at. It's about one day, so each new day starts it afresh.
data Picks { minute: Size, read_at: Seconds = opening.read_at, period: Period = :whole_day }

fn opening_picks(fresh: Day) -> Picks { Picks { minute: minutes.most_corrected(fresh) } }

pub var seed = opening.first_seed
pub var day = opening.morning(@seed)
var picks = opening_picks(@day)
pub var shows_guide = false
pub var speed = Speed.brisk
var is_paused = Window.matches_media("(prefers-reduced-motion: reduce)")

// The day moves in whole seconds. This is how much of the next one has passed, for smooth motion.
var part_second = 0.0

pub live inspected = @picks.minute
pub live read_at = @picks.read_at
pub live picked = @picks.period
pub live is_playing = not @is_paused and not @day.is_over()
pub live smooth_now = F64(@day.now()) + @part_second

task play {
  run while @is_playing and not press.hold_day.running

  var last_frame = await Window.next_frame()
  loop {
    frame = await Window.next_frame()

    // A hidden tab gets no frames, and the day shouldn't leap ahead when it's shown again.
    due = @part_second + min(frame - last_frame, 250.0) / 1000.0 * F64(@speed.factor)
    last_frame = frame
    seconds = due.floor().to_int() else panic("a frame's time is finite")
    @part_second = due - F64(seconds)
    if seconds > 0 { @day.run(seconds) }
  }
}

pub fn toggle_pause() {
  if not @day.is_over() { @is_paused = not @is_paused }
}

pub fn set_speed(chosen: Speed) { @speed = chosen }

pub fn skip(seconds: Int) { @day.run(seconds) }

pub fn skip_to_close() { @day.run_to_end() }

pub fn set_connected(store: Store, is_connected: Bool) {
  @day.set_connection(store, if is_connected { :online } else { :offline })
}

pub fn set_policy(policy: Policy) { @day.policy = policy }

pub fn set_wait(wait: Seconds) { @day.policy.wait = wait }

pub fn set_idle_limit(limit: Seconds) { @day.policy.idle_after = limit }

pub fn set_duplicate_percent(percent: Percent) { @day.duplicate_percent = percent }

pub fn start_incident(incident: Incident) { incidents.start(edit @day, incident) }

// The button is about to go, so the keyboard moves to its panel.
pub fn call_final(minute: Size) {
  @day.call_final(minute)
  Window.focus("inspector")
}

pub fn inspect(minute: Size) {
  @picks.minute = minute
  Window.scroll_into_view("inspector")
}

// These two take the keyboard there as well.
pub fn go_to_report() {
  Window.focus("report")
  Window.scroll_to("report")
}

pub fn go_to_minute(minute: Size) {
  inspect(minute)
  Window.focus("inspector")
}

pub fn set_read_at(second: Seconds) { @picks.read_at = second }

pub fn pick(period: Period) {
  @picks.period = period
  Window.scroll_into_view("account")
}

pub fn show_guide(is_shown: Bool) { @shows_guide = is_shown }

pub fn start_new_day() {
  @seed += 1
  @day = opening.morning(@seed)
  @picks = opening_picks(@day)
}
