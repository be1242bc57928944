// Calls a provisional minute final by hand, or says why it can't be.
import icons { Icon }
import ../report/format
import ../rules/hand_call { Obstacle }
import ../session
import ../sim/day { Day }

fn note(obstacle: Obstacle?, minute: Size) -> Text {
  name = format.minute_name(minute)
  match obstacle else return "It skips what's left of the wait, just this once." {
    :already_final => "{name} is already final."
    :going_on => "{name} is still going on, so it can't be called final yet."
    :held_by(stores) => {
      names = format.names(stores.map(store => store.label))
      end = format.clock(60 * minute + 60)
      "Nothing stamped {end} or later has come from {names}. A store holds the watermark until it catches up or is declared idle."
    }
    :no_news => "Every store is idle, or about to be, so there's no news to go by."
  }
}

pub view CallButton(day: Day, minute: Size) {
  live obstacle = hand_call.obstacle(day.pipeline, day.policy, minute)
  live is_due = day.is_about_to_call(minute)

  <div class="call">
    <button
      aria-describedby="call-note"
      disabled={@obstacle is not none or @is_due}
      on.click={session.call_final(minute)}
    >
      <Icon name={icons.gavel}/>"Call it final now"
    </button>
    <p id="call-note" role="status" class.is-due={@is_due}>
      if @is_due {
        "{format.minute_name(minute)} is about to be called final, in the next simulated second."
      } else {
        {note(@obstacle, minute)}
      }
    </p>
  </div>
}
