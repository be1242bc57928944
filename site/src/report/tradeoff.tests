import ../rules/sales { Store }
import ../sim/meddling { Meddling, Tens, meddle }
import ../sim/opening { first_seed, morning }
import ../sim/settings { idle_limits }

fn point_of(chart: Chart, policy: Policy) -> Point? {
  chart.curves.flat_map(curve => curve.choices).first_where(it => it.policy == policy)?.point
}

test "the minutes that go final while the last straggler is awaited aren't in the chart" {
  var day = Day(1, minutes: 2)
  day.policy = Policy { wait: 0, idle_after: 600 }
  day.set_connection(:mall, :offline)
  day.jam(120)
  day.run_to_end()
  finals = day.pipeline.ledger.finals
  expect finals.size > 2

  chart = Chart.of(day)
  expect chart.actual.delay == F64((finals[0].at - 60) + (finals[1].at - 120)) / 2.0
  expect point_of(chart, day.policy) == chart.actual
}

// A store is switched off or on, and then this many half minutes pass.
type Halves = Int where 0 <= it <= 24
data Switch { store: Store, halves: Halves }
type Switches = List<Switch> where it.size <= 6

test "whatever the outages, a more patient setting is never shown as reporting sooner" (
  seed: u8,
  switches: Switches,
) {
  set_time_limit(120s)
  var day = Day(seed, minutes: 20)
  day.run(5 * 60)
  for switch in switches {
    day.set_connection(
      switch.store,
      if day.link(switch.store).is_online() { :offline } else { :online },
    )
    for _ in 0..switch.halves {
      day.run(30)
      chart = Chart.of(day)
      delays = chart.curves.map(curve => curve.choices.map(it => it.point.delay))
      for limit, curve in delays {
        for wait, delay in curve {
          if wait > 0 { expect delay >= curve[wait - 1] }
          if limit > 0 { expect delay >= delays[limit - 1][wait] }
        }
      }

      // Nor is the real pipeline shown as faster than it could still turn out to be.
      expect chart.actual.delay >= mean_wait_so_far(day)
    }
  }
}

fn mean_wait_so_far(day: Day) -> F64 {
  waits = List.filled_by(min(day.now() / 60, day.minutes), minute => {
    (day.pipeline.ledger.finals.get(minute)?.at else day.now()) - 60 * (minute + 1)
  })

  F64(waits.sum()) / F64(waits.size)
}

// Gives a point's error, and then the cents that were corrected, are to come and were taken.
fn amounts(point: Point) -> (Text, Int, Int, Int) {
  Shortfall { takings, corrected_cents } = point.shortfall
  (point.error().to_fixed(2), corrected_cents, takings.to_come_cents, takings.cents)
}

fn dot(day: Day, wait: Int, idle_after: Int) -> Point {
  point_of(Chart.of(day), Policy { wait, idle_after }) else panic("there's no such dot")
}

test "each point is scored by its own final minutes" {
  day = morning(first_seed)
  expect amounts(Chart.of(day).actual) == ("4.48", 653_09, 0, 14_571_58)
  expect amounts(dot(day, 0, 60)) == ("10.90", 1598_08, 62_97, 15_239_42)
  expect dot(day, 40, 600).error().to_fixed(2) == "1.33"
}

test "what an offline store holds is in the shortfall, and stays there when it arrives" {
  var day = morning(first_seed)
  day.set_connection(:mall, :offline)
  day.run(10 * 60)
  expect amounts(Chart.of(day).actual) == ("8.66", 740_19, 1025_39, 20_378_43)
  expect [60, 600].map(limit => dot(day, 40, limit).error().to_fixed(2)) == ["8.90", "1.33"]

  day.set_connection(:mall, :online)
  day.run(60)
  expect amounts(Chart.of(day).actual) == ("8.32", 1765_58, 0, 21_226_13)
}

test "what's held for provisional minutes is in neither amount" {
  var day = morning(first_seed)
  for store in Store.all { day.set_connection(store, :offline) }
  day.run(10 * 60)
  expect day.cents_on_the_way == 5947_09
  expect amounts(Chart.of(day).actual) == ("4.48", 653_09, 0, 14_571_58)
}

test "when the day is over, all of its shortfall has been corrected" {
  set_time_limit(120s)
  var day = morning(first_seed)
  day.set_connection(:harbor, :offline)
  day.run_to_end()
  expect amounts(Chart.of(day).actual) == ("23.64", 70_627_84, 0, 298_745_23)
}

test "there's no error before a minute is final" {
  var day = Day(1)
  day.run(50)
  expect day.cents_on_the_way > 0
  expect amounts(Chart.of(day).actual) == ("0.00", 0, 0, 0)
}

// Works out a real day's error from its tills and its first reports, without the chart's code.
fn plain_error(day: Day) -> F64 {
  finals = day.pipeline.ledger.finals
  sold = day.receipts.filter(it => it.sale.at < 60 * finals.size).sum(it => it.sale.cents)
  if sold == 0 { 0.0 } else { 100.0 * F64(sold - finals.sum(it => it.cents)) / F64(sold) }
}

// Each point's number of final minutes, and its error.
fn errors_of(day: Day) -> List<(Int, F64)> {
  chart = Chart.of(day)
  var errors: List<(Int, F64)> = [(day.pipeline.ledger.finals.size, chart.actual.error())]
  for limit, family in day.what_if.families {
    for wait, trial in family.trials {
      errors.push((trial.score.final_minutes, chart.curves[limit].choices[wait].point.error()))
    }
  }

  errors
}

type Meddlings = List<Meddling> where it.size <= 8

test "whatever is done to a day, an error is how far the first reports fell short of the tills" (
  seed: u8,
  wait: Tens,
  meddlings: Meddlings,
) {
  set_time_limit(120s)
  var played = Day(seed, minutes: 14), replayed = Day(seed, minutes: 14)
  replayed.policy = Policy { wait: 10 * wait, idle_after: idle_limits[seed % 3] }
  while not played.is_over() {
    if played.now() % 90 == 0 and meddlings.get(played.now() / 90) is some(meddling) {
      meddle(edit played, meddling)
      if meddling is not (:set_policy(_, _) | :call_final(_)) { meddle(edit replayed, meddling) }
    }

    before = errors_of(played)
    played.run(15)
    replayed.run(15)
    chart = Chart.of(played)
    expect chart.actual.error() == plain_error(played)

    // One of the two days may end before the other.
    if replayed.now() == played.now() {
      expect point_of(chart, replayed.policy)?.error() == plain_error(replayed)
    }

    // Only another final minute moves an error.
    for index, (final_minutes, error) in errors_of(played) {
      if final_minutes == before[index].0 { expect error == before[index].1 }
    }
  }
}
