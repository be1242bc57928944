import ../rules/what_if { Score, Trial }
import ./meddling { Meddling, Tens, meddle }
import ./receipts { Fate }

test "whatever is done to it, a day ends with every total equal to the tills'" (
  seed: u8,
  meddlings: List<Meddling>,
) {
  set_time_limit(120s)
  var day = Day(seed, minutes: 5)
  for meddling in meddlings {
    earlier = copy day.pipeline
    meddle(edit day, meddling)
    day.run(15)
    expect day.pipeline.watermark.time >= earlier.watermark.time
    expect day.pipeline.ledger.finals.starts_with(earlier.ledger.finals)
    expect day.pipeline.ledger.corrections.starts_with(earlier.ledger.corrections)

    missing = day.receipts.filter(receipt => receipt.fate == :on_the_way)
    expect day.sales_on_the_way() == missing.size
    expect day.cents_on_the_way == missing.sum(receipt => receipt.sale.cents)
  }

  day.run(15 * 60)
  expect day.is_over()
  var tills_totals = [0; 5]
  for receipt in day.receipts { tills_totals[receipt.sale.at / 60] += receipt.sale.cents }
  for minute, cents in tills_totals { expect day.pipeline.ledger.total(minute) == cents }

  late_ids = day.receipts.filter(receipt => receipt.fate == :late).map(receipt => receipt.sale.id)
  expect day.pipeline.ledger.corrections.map(it => it.sale.id).sorted() == late_ids
  expect day.copies_dropped == day.receipts.sum(receipt => receipt.copies_dropped)
}

// Returns the fates of the sales that were held up when Harbor was offline for this long.
fn fates_after_outage(seconds: Seconds) -> List<Fate> {
  var day = Day(3, minutes: 12)
  day.run(60)
  day.set_connection(:harbor, :offline_until(60 + seconds))
  day.run_to_end()
  day.receipts.filter(receipt => receipt.was_held).map(receipt => receipt.fate)
}

test "an outage shorter than the idle limit makes none of its sales late" {
  fates = fates_after_outage(150)
  expect fates.size > 5 and fates.all(fate => fate == :on_time)
}

test "a longer outage does" {
  expect fates_after_outage(420).count(fate => fate == :late) > 20
}

test "the same customers come whatever happens to the lines" {
  var calm = Day(5, minutes: 3), rough = Day(5, minutes: 3)
  rough.jam(100)
  rough.duplicate_percent = 100
  rough.set_connection(:mall, :offline)
  calm.run_to_end()
  rough.run_to_end()
  expect calm.receipts.map(receipt => receipt.sale) == rough.receipts.map(receipt => receipt.sale)
}

test "a what-if score is what a day that really used its policy gets" (
  seed: u8,
  wait: Tens,
  meddlings: List<Meddling>,
) {
  set_time_limit(120s)
  family = seed % 3
  var played = Day(seed, minutes: 30), replayed = Day(seed, minutes: 30)
  replayed.policy = Policy { wait: 10 * wait, idle_after: idle_limits[family] }
  for meddling in meddlings[..min(meddlings.size, 8)] {
    meddle(edit played, meddling)
    if meddling is not (:set_policy(_, _) | :call_final(_)) { meddle(edit replayed, meddling) }
    played.run(90)
    replayed.run(90)
  }

  trial = played.what_if.families[family].trials[wait]
  expect trial == Trial { policy: replayed.policy, score: Score.of(replayed.pipeline.ledger, 30) }
}

// An outage's start and length are in minutes, so it can outlast any idle limit, and the day.
type Minutes = Int where 0 <= it <= 14
data Outage { store: Store, start: Minutes, length: Minutes }
type Outages = List<Outage> where it.size <= 6

fn play_to_close(seed: Int, policy: Policy, outages: [Outage]) -> Day {
  var day = Day(seed, minutes: 15)
  day.policy = policy
  for minute in 0..day.minutes {
    for outage in outages.filter(it => it.start == minute) {
      day.set_connection(outage.store, :offline_until(60 * (minute + outage.length)))
    }

    day.run(60)
  }

  day.run_to_end()
  day
}

// Scores a day that's over without any of the chart's code.
fn closing_score(day: Day) -> Score {
  delays = List.filled_by(day.minutes, it => day.pipeline.ledger.finals[it].at - 60 * (it + 1))
  late_cents = day.receipts.filter(it => it.fate == :late).sum(it => it.sale.cents)
  Score { final_minutes: day.minutes, total_delay: delays.sum(), late_cents }
}

// No other policy ends a day later, so when this one's is over, every score is complete.
const slowest_policy = Policy { wait: 120, idle_after: 600 }

test "at closing time each of the 39 scores is a real day's, after outages beyond every limit" {
  set_time_limit(120s)
  outages = [
    Outage { store: :mall, start: 1, length: 12 },
    Outage { store: :harbor, start: 2, length: 14 },
  ]
  trials = play_to_close(3, slowest_policy, outages).what_if.families.flat_map(it => it.trials)
  expect trials.size == 39
  for trial in trials {
    expect trial.score.late_cents > 0
    expect trial.score == closing_score(play_to_close(3, trial.policy, outages))
  }
}

test "whatever the outages, a what-if score at closing time is a real day's" (
  seed: u8,
  wait: Tens,
  outages: Outages,
) {
  set_time_limit(120s)
  trial = play_to_close(seed, slowest_policy, outages).what_if.families[seed % 3].trials[wait]
  real = play_to_close(seed, trial.policy, outages)
  expect trial.score == closing_score(real)
  expect Score.of(real.pipeline.ledger, real.minutes) == closing_score(real)
}

test "a stretch of time has the sales of its first second, and not those of the one after it" {
  var day = Day(1, minutes: 2)
  day.run_to_end()
  for from in 0..120 {
    expect day.receipts_between(from, from + 10)
      == day.receipts.filter(it => from <= it.sale.at < from + 10)
  }
}

// Says whether a day has anything left to wait for, without any of the code that ends it.
fn is_waiting(day: Day) -> Bool {
  closing = 60 * day.minutes
  day.pipeline.watermark.time < closing
    or day.receipts.any(it => it.arrived_at is none)
    or Store.all.any(store => day.pipeline.watermark.source(store).latest < closing)
}

// A store that has just been declared idle at closing time often has nothing to send.
test "whenever a store drops out, a day ends in the first second with nothing to wait for" {
  set_time_limit(120s)
  (store, idle_after) = (Store.all[each(0..5)], each(20, 60))
  for seed in 0..40 {
    var day = Day(seed, minutes: 2)
    day.policy = Policy { wait: 0, idle_after }
    day.run(120 - idle_after + seed % 8)
    day.set_connection(store, :offline)
    while is_waiting(day) {
      expect not day.is_over() and day.now() < 5 * 60
      day.run(1)
    }

    expect day.is_over()
  }
}
