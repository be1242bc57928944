import ../rules/what_if { Score, Trial }

type Tens = Int where 0 <= it <= 12

type Meddling =
  | pass(Tens)
  | disconnect(Store)
  | reconnect(Store)
  | duplicate(Percent)
  | resend
  | jam
  | set_policy(wait: Tens, idle_after: Tens)

fn meddle(edit day: Day, meddling: Meddling) {
  match meddling {
    :pass(tens) => day.run(10 * tens)
    :disconnect(store) => day.set_connection(store, :offline)
    :reconnect(store) => day.set_connection(store, :online)
    :duplicate(percent) => day.duplicate_percent = percent
    :resend => day.resend_recent()
    :jam => day.jam(60)
    :set_policy(wait, idle_after) => day.policy = Policy {
      wait: 10 * wait,
      idle_after: 20 + 10 * idle_after,
    }
  }
}

test "whatever is done to it, a day ends with every total equal to the tills'" (
  seed: u8,
  meddlings: List<Meddling>,
) {
  set_time_limit(120s)
  var day = Day(seed, minutes: 5)
  for meddling in meddlings {
    meddle(edit day, meddling)
    day.run(15)
    missing = day.receipts.filter(receipt => receipt.fate == :on_the_way)
    expect day.sales_on_the_way() == missing.size
    expect day.cents_on_the_way == missing.sum(receipt => receipt.sale.cents)
  }

  day.run(15 * 60)
  expect day.is_over()
  var tills_totals = [0; 5]
  for receipt in day.receipts { tills_totals[receipt.sale.at / 60] += receipt.sale.cents }
  for minute, cents in tills_totals { expect day.pipeline.ledger.total(minute) == cents }

  late_ids = day.receipts.filter(receipt => receipt.fate == :late).map(receipt => receipt.sale.id)
  expect day.pipeline.ledger.corrections.map(it => it.sale.id).sorted() == late_ids
  expect day.copies_dropped == day.receipts.sum(receipt => receipt.copies_dropped)
}

// Returns the fates of the sales that were held up when Harbor was offline for this long.
fn fates_after_outage(seconds: Seconds) -> List<Fate> {
  var day = Day(3, minutes: 12)
  day.run(60)
  day.set_connection(:harbor, :offline_until(60 + seconds))
  day.run_to_end()
  day.receipts.filter(receipt => receipt.was_held).map(receipt => receipt.fate)
}

test "an outage shorter than the idle limit makes none of its sales late" {
  fates = fates_after_outage(150)
  expect fates.size > 5 and fates.all(fate => fate == :on_time)
}

test "a longer outage does" {
  expect fates_after_outage(420).count(fate => fate == :late) > 20
}

test "the same customers come whatever happens to the lines" {
  var calm = Day(5, minutes: 3), rough = Day(5, minutes: 3)
  rough.jam(100)
  rough.duplicate_percent = 100
  rough.set_connection(:mall, :offline)
  calm.run_to_end()
  rough.run_to_end()
  expect calm.receipts.map(receipt => receipt.sale) == rough.receipts.map(receipt => receipt.sale)
}

test "a what-if score is what a day that really used its policy gets" (
  seed: u8,
  wait: Tens,
  meddlings: List<Meddling>,
) {
  set_time_limit(120s)
  family = seed % 3
  var played = Day(seed, minutes: 30), replayed = Day(seed, minutes: 30)
  replayed.policy = Policy { wait: 10 * wait, idle_after: idle_limits[family] }
  for meddling in meddlings[..min(meddlings.size, 8)] {
    meddle(edit played, meddling)
    if meddling is not :set_policy(_, _) { meddle(edit replayed, meddling) }
    played.run(90)
    replayed.run(90)
  }

  trial = played.what_if.families[family].trials[wait]
  expect trial == Trial { policy: replayed.policy, score: Score.of(replayed.pipeline.ledger) }
  expect played.what_if.counted_cents
    == replayed.pipeline.ledger.counted.values().sum(sale => sale.cents)
}

test "a stretch of time has the sales of its first second, and not those of the one after it" {
  var day = Day(1, minutes: 2)
  day.run_to_end()
  for from in 0..120 {
    expect day.receipts_between(from, from + 10)
      == day.receipts.filter(it => from <= it.sale.at < from + 10)
  }
}
