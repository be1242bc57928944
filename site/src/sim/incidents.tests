import ../rules/watermark { Policy }
import ./meddling { Tens }
import ./settings { idle_limits }

// Plays a short day with one incident, and says whether any store was ever declared idle.
fn play(incident: Incident, seed: Int, idle_after: Int) -> (Day, Bool) {
  var day = Day(seed, minutes: 18), saw_idle = false
  day.policy = Policy { wait: 0, idle_after }
  day.run(120 + seed)
  start(edit day, incident)
  while not day.is_over() {
    day.run(1)
    if Store.all.any(store => day.pipeline.watermark.source(store).is_idle) { saw_idle = true }
  }

  (day, saw_idle)
}

test "a short outage ends before the idle limit, and none of the held sales is late" {
  (day, saw_idle) = play(:short_outage, each(0..10), each(60, 180, 600))
  expect not saw_idle
  expect day.receipts.all(receipt => not receipt.was_held or receipt.fate == :on_time)
}

test "a long outage outlasts the idle limit" {
  seed = each(0..10)
  for idle_after in idle_limits { expect play(:long_outage, seed, idle_after).1 }
}

// Airport sells nothing in the first outage, so it hasn't been heard again when the second starts.
test "a short outage straight after another makes none of the held sales late" {
  var day = Day(54, minutes: 10)
  day.policy = Policy { wait: 0, idle_after: 60 }
  day.run(124)
  start(edit day, :short_outage)
  while not day.link(:airport).is_online() { day.run(1) }
  start(edit day, :short_outage)
  day.run_to_end()
  expect day.receipts.count(receipt => receipt.was_held and receipt.fate == :late) == 0
}

test "an outage isn't offered when closing time would cut it short" {
  var day = Day(1, minutes: 10)
  day.run(4 * 60)
  expect can_start(day, :long_outage)
  day.run(1)
  expect not can_start(day, :long_outage) and can_start(day, :short_outage)
}

type Start = Int where 1 <= it <= 15 * 60
type Pause = Int where 0 <= it <= 12

test "whenever an outage can be started, even just after another, it does what it says" (
  seed: u8,
  first_at: Start,
  first_length: u8,
  pause: Pause,
  is_long: Bool,
) {
  set_time_limit(120s)
  var day = Day(seed, minutes: 15)
  day.policy = Policy { wait: 0, idle_after: idle_limits[seed % 3] }
  day.run(first_at)
  day.set_connection(:airport, :offline)
  day.run(first_length)
  day.set_connection(:airport, :online)
  day.run(pause)

  incident: Incident = if is_long { :long_outage } else { :short_outage }
  was_offered = can_start(day, incident)
  start(edit day, incident)
  victims = Store.all.filter(store => not day.link(store).is_online())
  expect victims.size == (if was_offered { 1 } else { 0 })
  victim = victims.first() else return

  :offline_until(back_at) = day.link(victim).connection else panic("it ends by itself")
  earlier_sales = day.receipts.size
  var saw_idle = false
  while not day.is_over() {
    day.run(1)
    expect day.link(victim).is_online() == (day.now() >= back_at)
    if day.pipeline.watermark.source(victim).is_idle { saw_idle = true }
  }

  expect saw_idle == is_long
  held = day.receipts[earlier_sales..].filter(it => it.sale.store == victim and it.was_held)
  expect is_long or held.all(it => it.fate == :on_time)
}

test "totals go final without a long outage's store, and what it sold in them returns as corrections" (
  seed: u8,
  start_at: Start,
  wait: Tens,
) {
  set_time_limit(120s)
  var day = Day(seed, minutes: 30)
  day.policy = Policy { wait: 10 * wait, idle_after: idle_limits[seed % 3] }
  day.run(start_at)
  start(edit day, :long_outage)
  victim = Store.all.first_where(store => not day.link(store).is_online()) else return
  while not day.link(victim).is_online() { day.run(1) }

  final_minutes = day.pipeline.ledger.finals.size
  expect day.pipeline.watermark.source(victim).latest < 60 * final_minutes
  missed = day.receipts
    .filter(
      it => it.sale.store == victim and it.sale.minute() < final_minutes and it.fate == :on_the_way
    )
    .map(it => it.sale)
  day.run(5 * 60)
  expect missed.all(sale => day.pipeline.ledger.corrections.any(it => it.sale == sale))
}
