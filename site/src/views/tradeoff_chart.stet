// The chart of speed against error, on which a policy can be picked.
import ../report/format
import ../report/tradeoff { Chart, Choice, Curve }
import ../rules/watermark { Policy }
import ../session
import ../sim/day { Day }

pub view TradeoffChart(day: Day) {
  live chart = Chart.of(day)

  <section class="panel" id="tradeoff" aria-labelledby="tradeoff-title">
    <hgroup>
      <h2 id="tradeoff-title">"Report sooner, or correct less?"</h2>
      <p class="muted">
        "Each dot replays today with a different wait, from none to two minutes. Click one to use it."
      </p>
    </hgroup>
    <Key chart={@chart}/>
    <div class="plot">
      <Grid chart={@chart}/>
      for index, curve in @chart.curves {
        <PlottedCurve class="series-{index}" chart={@chart} curve={curve} policy={day.policy}/>
      }
      <i
        class="actual"
        style.left="{@chart.x(@chart.actual)}%"
        style.top="{@chart.y(@chart.actual)}%"
      ></i>
    </div>
    <p class="axis-title across">"Average time from a minute's end to its final total →"</p>
    <Readout chart={@chart} policy={day.policy}/>
  </section>
}

view Key(chart: Chart) {
  <div class="key">
    <span class="axis-title">"↑ Revenue missing when called final"</span>
    for index, curve in chart.curves {
      <span class="series-name series-{index}">
        "Idle after {format.duration(curve.idle_after)}"
      </span>
    }
  </div>
}

view Grid(chart: Chart) {
  for percent in chart.error.marks() {
    <div class="error-mark" style.bottom="{chart.error.percent(F64(percent))}%">
      <span>"{percent}%"</span>
    </div>
  }
  for seconds in chart.delay.marks() {
    <div class="delay-mark" style.left="{chart.delay.percent(F64(seconds))}%">
      <span>
        if chart.delay.step < 60 { "{seconds} s" } else { "{seconds / 60} min" }
      </span>
    </div>
  }
}

view PlottedCurve(chart: Chart, curve: Curve, policy: Policy, ...div) {
  live points = curve.choices.map(it => "{chart.x(it.point)},{chart.y(it.point)}").join(" ")

  <div class="curve" class.is-chosen={curve.idle_after == policy.idle_after} ...>
    <svg viewBox="0 0 100 100" preserveAspectRatio="none" aria-hidden="true">
      <polyline points={@points}/>
    </svg>
    for choice in curve.choices key choice.policy.wait {
      // The keyboard reaches the same policies through the controls, in far fewer presses.
      <button
        class="plain choice"
        tabindex="-1"
        aria-label={describe(choice)}
        aria-pressed={choice.policy == policy}
        data-tip={describe(choice)}
        style.left="{chart.x(choice.point)}%"
        style.top="{chart.y(choice.point)}%"
        on.click={session.set_policy(choice.policy)}
      ></button>
    }
  </div>
}

fn describe(choice: Choice) -> Text {
  (wait, limit) = (format.duration(choice.policy.wait), format.duration(choice.policy.idle_after))
  "Wait {wait}, idle after {limit}: {choice.point.text()}"
}

view Readout(chart: Chart, policy: Policy) {
  live chosen = chart.curves.flat_map(curve => curve.choices).first_where(it => it.policy == policy)

  <ul class="readout">
    <li><i class="actual"></i><span><b>"What really happened: "</b>{chart.actual.text()}</span></li>
    if @chosen is some(choice) {
      <li>
        <i class="ring"></i>
        <span><b>"Your settings, if used all day: "</b>{choice.point.text()}</span>
      </li>
    }
  </ul>
}
