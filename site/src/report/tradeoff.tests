import ../rules/sales { Store }

fn point_of(chart: Chart, policy: Policy) -> Point? {
  chart.curves.flat_map(curve => curve.choices).first_where(it => it.policy == policy)?.point
}

test "the minutes that go final while the last straggler is awaited aren't in the chart" {
  var day = Day(1, minutes: 2)
  day.policy = Policy { wait: 0, idle_after: 600 }
  day.set_connection(:mall, :offline)
  day.jam(120)
  day.run_to_end()
  finals = day.pipeline.ledger.finals
  expect finals.size > 2

  chart = Chart.of(day)
  expect chart.actual.delay == F64((finals[0].at - 60) + (finals[1].at - 120)) / 2.0
  expect point_of(chart, day.policy) == chart.actual
}

// A store is switched off or on, and then this many half minutes pass.
type Halves = Int where 0 <= it <= 24
data Switch { store: Store, halves: Halves }
type Switches = List<Switch> where it.size <= 6

test "whatever the outages, a more patient setting is never shown as reporting sooner" (
  seed: u8,
  switches: Switches,
) {
  set_time_limit(120s)
  var day = Day(seed, minutes: 20)
  day.run(5 * 60)
  for switch in switches {
    day.set_connection(
      switch.store,
      if day.link(switch.store).is_online() { :offline } else { :online },
    )
    for _ in 0..switch.halves {
      day.run(30)
      chart = Chart.of(day)
      delays = chart.curves.map(curve => curve.choices.map(it => it.point.delay))
      for limit, curve in delays {
        for wait, delay in curve {
          if wait > 0 { expect delay >= curve[wait - 1] }
          if limit > 0 { expect delay >= delays[limit - 1][wait] }
        }
      }

      // Nor is the real pipeline shown as faster than it could still turn out to be.
      expect chart.actual.delay >= mean_wait_so_far(day)
    }
  }
}

fn mean_wait_so_far(day: Day) -> F64 {
  waits = List.filled_by(min(day.now() / 60, day.minutes), minute => {
    (day.pipeline.ledger.finals.get(minute)?.at else day.now()) - 60 * (minute + 1)
  })

  F64(waits.sum()) / F64(waits.size)
}
