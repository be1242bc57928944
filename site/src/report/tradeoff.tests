import ../rules/sales { Store }
import ../sim/day { idle_limits }
import ../sim/meddling { Meddling, Tens, meddle }

fn point_of(chart: Chart, policy: Policy) -> Point? {
  chart.curves.flat_map(curve => curve.choices).first_where(it => it.policy == policy)?.point
}

test "the minutes that go final while the last straggler is awaited aren't in the chart" {
  var day = Day(1, minutes: 2)
  day.policy = Policy { wait: 0, idle_after: 600 }
  day.set_connection(:mall, :offline)
  day.jam(120)
  day.run_to_end()
  finals = day.pipeline.ledger.finals
  expect finals.size > 2

  chart = Chart.of(day)
  expect chart.actual.delay == F64((finals[0].at - 60) + (finals[1].at - 120)) / 2.0
  expect point_of(chart, day.policy) == chart.actual
}

// A store is switched off or on, and then this many half minutes pass.
type Halves = Int where 0 <= it <= 24
data Switch { store: Store, halves: Halves }
type Switches = List<Switch> where it.size <= 6

test "whatever the outages, a more patient setting is never shown as reporting sooner" (
  seed: u8,
  switches: Switches,
) {
  set_time_limit(120s)
  var day = Day(seed, minutes: 20)
  day.run(5 * 60)
  for switch in switches {
    day.set_connection(
      switch.store,
      if day.link(switch.store).is_online() { :offline } else { :online },
    )
    for _ in 0..switch.halves {
      day.run(30)
      chart = Chart.of(day)
      delays = chart.curves.map(curve => curve.choices.map(it => it.point.delay))
      for limit, curve in delays {
        for wait, delay in curve {
          if wait > 0 { expect delay >= curve[wait - 1] }
          if limit > 0 { expect delay >= delays[limit - 1][wait] }
        }
      }

      // Nor is the real pipeline shown as faster than it could still turn out to be.
      expect chart.actual.delay >= mean_wait_so_far(day)
    }
  }
}

fn mean_wait_so_far(day: Day) -> F64 {
  waits = List.filled_by(min(day.now() / 60, day.minutes), minute => {
    (day.pipeline.ledger.finals.get(minute)?.at else day.now()) - 60 * (minute + 1)
  })

  F64(waits.sum()) / F64(waits.size)
}

// Works out a real day's error from its tills and its first reports, without the chart's code.
fn plain_error(day: Day) -> F64 {
  finals = day.pipeline.ledger.finals
  sold = day.receipts.filter(it => it.sale.at < 60 * finals.size).sum(it => it.sale.cents)
  if sold == 0 { 0.0 } else { 100.0 * F64(sold - finals.sum(it => it.cents)) / F64(sold) }
}

// Each point's number of final minutes, and its error.
fn errors_of(day: Day) -> List<(Int, F64)> {
  chart = Chart.of(day)
  var errors: List<(Int, F64)> = [(day.pipeline.ledger.finals.size, chart.actual.error)]
  for limit, family in day.what_if.families {
    for wait, trial in family.trials {
      errors.push((trial.score.final_minutes, chart.curves[limit].choices[wait].point.error))
    }
  }

  errors
}

type Meddlings = List<Meddling> where it.size <= 8

test "whatever is done to a day, an error is how far the first reports fell short of the tills" (
  seed: u8,
  wait: Tens,
  meddlings: Meddlings,
) {
  set_time_limit(120s)
  var played = Day(seed, minutes: 14), replayed = Day(seed, minutes: 14)
  replayed.policy = Policy { wait: 10 * wait, idle_after: idle_limits[seed % 3] }
  while not played.is_over() {
    if played.now() % 90 == 0 and meddlings.get(played.now() / 90) is some(meddling) {
      meddle(edit played, meddling)
      if meddling is not :set_policy(_, _) { meddle(edit replayed, meddling) }
    }

    before = errors_of(played)
    played.run(15)
    replayed.run(15)
    chart = Chart.of(played)
    expect chart.actual.error == plain_error(played)

    // One of the two days may end before the other.
    if replayed.now() == played.now() {
      expect point_of(chart, replayed.policy)?.error == plain_error(replayed)
    }

    // Only another final minute moves an error.
    for index, (final_minutes, error) in errors_of(played) {
      if final_minutes == before[index].0 { expect error == before[index].1 }
    }
  }
}
