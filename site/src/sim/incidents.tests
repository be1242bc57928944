import ../rules/watermark { Policy }
import ./day { idle_limits }

// Plays a short day with one incident, and says whether any store was ever declared idle.
fn play(incident: Incident, seed: Int, idle_after: Int) -> (Day, Bool) {
  var day = Day(seed, minutes: 18), saw_idle = false
  day.policy = Policy { wait: 0, idle_after }
  day.run(120 + seed)
  start(edit day, incident)
  while not day.is_over() {
    day.run(1)
    if Store.all.any(store => day.pipeline.watermark.source(store).is_idle) { saw_idle = true }
  }

  (day, saw_idle)
}

test "a short outage ends before the idle limit, and none of the held sales is late" {
  (day, saw_idle) = play(:short_outage, each(0..10), each(60, 180, 600))
  expect not saw_idle
  expect day.receipts.all(receipt => not receipt.was_held or receipt.fate == :on_time)
}

test "a long outage outlasts the idle limit" {
  seed = each(0..10)
  for idle_after in idle_limits { expect play(:long_outage, seed, idle_after).1 }
}

// Airport sells nothing in the first outage, so it hasn't been heard again when the second starts.
test "a short outage straight after another makes none of the held sales late" {
  var day = Day(54, minutes: 10)
  day.policy = Policy { wait: 0, idle_after: 60 }
  day.run(124)
  start(edit day, :short_outage)
  while not day.link(:airport).is_online() { day.run(1) }
  start(edit day, :short_outage)
  day.run_to_end()
  expect day.receipts.count(receipt => receipt.was_held and receipt.fate == :late) == 0
}

test "an outage isn't offered when closing time would cut it short" {
  var day = Day(1, minutes: 10)
  day.run(4 * 60)
  expect can_start(day, :long_outage)
  day.run(1)
  expect not can_start(day, :long_outage) and can_start(day, :short_outage)
}
