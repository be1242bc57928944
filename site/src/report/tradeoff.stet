// Lays out the chart of speed against error.
import ../rules/pipeline { Pipeline }
import ../rules/replay { replay, replay_only_adds }
import ../rules/watermark { Policy }
import ../rules/what_if { Score }
import ../sim/day { Day }
import ./format
import ./shortfall { Shortfall, Takings, every_cent_is_accounted_for, running_takings }

const delay_steps = [15, 30, 60, 120, 300, 600, 1800, 3600]
const error_steps = [1, 2, 5, 10, 20]
const most_steps = 7

// An axis runs from zero to `end`, with a mark at each `step`.
pub data Axis { step: Int, end: Int }

// Takes the first of the steps that doesn't crowd the axis.
fn Axis.reaching(largest: F64, steps: [Int]) -> Axis {
  reach = max(largest.ceil().to_int() else panic("a score is finite"), 1)
  step = steps.first_where(it => it * most_steps >= reach) else steps[steps.size - 1]
  Axis { step, end: reach.ceil_div(step) * step }
}

pub fn Axis.marks(self) -> List<Int> { List.filled_by(@end / @step + 1, index => index * @step) }

pub fn Axis.percent(self, value: F64) -> F64 { 100.0 * value / F64(@end) }

// `delay` is in seconds.
pub data Point { delay: F64, shortfall: Shortfall }

pub fn Point.error(self) -> F64 { @shortfall.percent() }

pub fn Point.text(self) -> Text {
  seconds = @delay.round().to_int() else panic("a score is finite")
  text = "final after {format.duration(seconds)}, {@error().to_fixed(2)}% short"
  to_come = @shortfall.takings.to_come_cents
  if to_come == 0 { text } else { "{text}, with {format.dollars(to_come)} still to come" }
}

pub data Choice { policy: Policy, point: Point }
pub data Curve { key idle_after: Int, choices: List<Choice> }

// It has the shortfall of a real pipeline that used its policy all day.
spec fn Choice.is_right(self, day: Day) -> Bool {
  real = replay(day.pipeline.history, @policy) else return true
  @point.shortfall.describes(real, day)
}

// `actual` is what the pipeline really did, through any changes to its policy.
pub data Chart { curves: List<Curve>, actual: Point, delay: Axis, error: Axis }

pub fn Chart.of(day: Day) -> Chart {
  // For every point, what was first reported plus the shortfall is what the tills took.
  claim result.actual.shortfall.describes(day.pipeline, day)
  claim every curve in result.curves {
    every choice in curve.choices { choice.is_right(day) }
  }

  takings = running_takings(day)
  actual = point_for(Score.of(day.pipeline.ledger, day.minutes), day, takings)
  curves = day.what_if.families.map(family => Curve {
    idle_after: family.idle_after,
    choices: family.trials.map(it => Choice {
      policy: it.policy,
      point: point_for(it.score, day, takings),
    }),
  })

  var delay = actual.delay, error = actual.error()
  for choice in curves.flat_map(curve => curve.choices) {
    delay = max(delay, choice.point.delay)
    error = max(error, choice.point.error())
  }

  Chart {
    curves,
    actual,
    delay: Axis.reaching(delay, delay_steps),
    error: Axis.reaching(error, error_steps),
  }
}

fn point_for(score: Score, day: Day, takings: [Takings]) -> Point {
  proved require every count, item in takings { item.describes(day.receipts, count) }
  claim every real: Pipeline {
    if real.history == day.pipeline.history and score.describes(real.ledger, day.minutes) {
      result.shortfall.describes(real, day)
    }
  } by {
    every_cent_is_accounted_for(real, day, score.final_minutes)
  }

  Point {
    delay: score.mean_delay_at(day.now(), day.minutes),
    shortfall: Shortfall.of(score, takings),
  }
}

// A point's error changes only when it calls another minute final, whatever arrives meanwhile.
pub proof fn actual_error_stays(earlier: Day, later: Day) {
  require later.follows(earlier)
  require has_as_many_finals(earlier.pipeline, later.pipeline, later.minutes)
  claim if Chart.of(earlier) returns was {
    if Chart.of(later) returns chart { chart.actual.has_same_error_as(was.actual) }
  }
}

pub proof fn choice_error_stays(earlier: Day, later: Day, was: Choice, choice: Choice) {
  require later.follows(earlier)
  require was.is_right(earlier) and choice.is_right(later) and choice.policy == was.policy
  claim if replay(earlier.pipeline.history, was.policy) is some(before)
      and replay(later.pipeline.history, was.policy) is some(after)
      and has_as_many_finals(before, after, later.minutes) {
    choice.point.has_same_error_as(was.point)
  }

  replay_only_adds(earlier.pipeline.history, later.pipeline.history, was.policy)
}

// An error is one of these two amounts as a share of the other.
spec fn Point.has_same_error_as(self, other: Point) -> Bool {
  @shortfall.cents() == other.shortfall.cents()
    and @shortfall.takings.cents == other.shortfall.takings.cents
}

spec fn has_as_many_finals(before: Pipeline, after: Pipeline, minutes: Int) -> Bool {
  min(before.ledger.finals.size, minutes) == min(after.ledger.finals.size, minutes)
}

// These give a point's place in percent, from the top left corner.
pub fn Chart.x(self, point: Point) -> F64 { @delay.percent(point.delay) }
pub fn Chart.y(self, point: Point) -> F64 { 100.0 - @error.percent(point.error()) }

expect Axis.reaching(0.0, error_steps).marks() == [0, 1]
expect Axis.reaching(7.2, error_steps).marks() == [0, 2, 4, 6, 8]
expect Axis.reaching(28_000.0, delay_steps) == Axis { step: 3600, end: 28_800 }
