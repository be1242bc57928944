import ../rules/sales { Store }
import ../sim/meddling { Meddling, meddle }
import ../sim/opening

// What someone would write down from the pipeline itself, going through it a minute at a time.
fn note_down(day: Day, start: Int, end: Int) -> Reading {
  (ledger, watermark) = (day.pipeline.ledger, day.pipeline.watermark)
  minutes = List.filled_by(end - start, it => start + it)
  finals = minutes.filter(minute => ledger.is_final(minute))
  gaps = Store.all.map(store => Gap {
    store,
    minutes: finals.count(minute => watermark.source(store).latest < 60 * minute + 60),
  })

  var state = RowState.provisional
  if finals == minutes { state = :final }
  if day.now() < 60 * start { state = :not_begun }
  Reading {
    cents: minutes.sum(minute => ledger.total(minute)),
    state,
    gaps: gaps.filter(gap => gap.minutes > 0),
  }
}

test "whatever happens later, a report as read is what was noted down at that second" (
  seed: u8,
  meddlings: List<Meddling>,
) {
  set_time_limit(120s)
  var day = Day(seed, minutes: 63), notes = List<(Seconds, List<Reading>)>()
  day.run(57 * 60)
  for meddling in meddlings {
    meddle(edit day, meddling)
    for seconds in [0, 1, 30] {
      day.run(seconds)
      noted = [(0, 60), (60, 63), (0, 63)].map(((start, end)) => note_down(day, start, end))
      notes.push((day.now(), noted))
    }
  }

  day.run_to_end()
  for (second, noted) in notes { expect rows(day, second).map(row => row.as_read) == noted }
}

test "each second of the opening morning reads back as it was" {
  var day = Day(opening.first_seed)
  morning = opening.morning(opening.first_seed)
  while day.now() <= morning.now() {
    if day.now() == 300 { day.set_connection(:summit, :offline_until(450)) }
    if day.now() == 910 { day.set_connection(:harbor, :offline_until(1180)) }
    noted = note_down(day, 0, 60)
    expect Reading.of(day, :hour(0), day.now()) == noted
    expect Reading.of(morning, :hour(0), day.now()) == noted
    day.run(1)
  }
}

test "an hour gets its row at its first second, and there's none for after closing time" {
  var day = Day(1, minutes: 120)
  day.run(3599)
  expect rows(day, 0).map(row => row.period.name()) == ["09:00 hour", "Whole day"]
  day.run(1)
  second_hour = rows(day, 3599)[1]
  expect second_hour.as_read.state == :not_begun and second_hour.now.state == :provisional
  day.run_to_end()
  expect rows(day, 0).map(row => row.period.name()) == ["09:00 hour", "10:00 hour", "Whole day"]
}
