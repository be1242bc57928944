// The pipeline's settings, and the ways to make trouble for it.
import ../report/format
import ../session
import ../sim/day { Day }
import ../sim/incidents { Incident }
import ../sim/settings { idle_limits, longest_wait, wait_step }

pub view Controls(day: Day) {
  <div class="controls">
    <label>
      <span>"Wait for stragglers " <b>{format.duration(day.policy.wait)}</b></span>
      <input
        type="range"
        aria-label="Wait for stragglers"
        min="0"
        max={longest_wait}
        step={wait_step}
        value={day.policy.wait}
        on.input={session.set_wait(value)}
      />
    </label>
    <IdleLimit chosen={day.policy.idle_after}/>
    <label>
      <span>"Sales sent twice " <b>"{day.duplicate_percent}%"</b></span>
      <input
        type="range"
        aria-label="Sales sent twice"
        min="0"
        max="100"
        step="5"
        value={day.duplicate_percent}
        on.input={session.set_duplicate_percent(value)}
      />
    </label>
    <Trouble day={day}/>
  </div>
}

view IdleLimit(chosen: Int) {
  <div role="group" aria-labelledby="idle-limit">
    <span id="idle-limit">"Declare a silent store idle after"</span>
    <div class="segmented">
      for limit in idle_limits {
        <button aria-pressed={limit == chosen} on.click={session.set_idle_limit(limit)}>
          {format.duration(limit)}
        </button>
      }
    </div>
  </div>
}

view Trouble(day: Day) {
  <div role="group" aria-labelledby="trouble">
    <span id="trouble">"Make some trouble"</span>
    <div class="row">
      for incident in Incident.all {
        <button
          class="small"
          data-tip={incident.explanation}
          disabled={not incidents.can_start(day, incident)}
          on.click={session.start_incident(incident)}
        >
          {incident.label}
        </button>
      }
    </div>
  </div>
}
