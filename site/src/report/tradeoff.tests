fn point_of(chart: Chart, policy: Policy) -> Point? {
  chart.curves.flat_map(curve => curve.choices).first_where(it => it.policy == policy)?.point
}

test "the minutes that go final while the last straggler is awaited aren't in the chart" {
  var day = Day(1, minutes: 2)
  day.policy = Policy { wait: 0, idle_after: 600 }
  day.set_connection(:mall, :offline)
  day.jam(120)
  day.run_to_end()
  finals = day.pipeline.ledger.finals
  expect finals.size > 2

  chart = Chart.of(day)
  expect chart.actual.delay == F64((finals[0].at - 60) + (finals[1].at - 120)) / 2.0
  expect point_of(chart, day.policy) == chart.actual
}
