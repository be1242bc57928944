import ../rules/sales { Sale, Store }
import ../rules/watermark { Policy }
import ../sim/meddling { Meddling, meddle }
import ../sim/opening
import ./explanation { explain }
import ./fates { Cause }

fn opened() -> Day { opening.morning(opening.first_seed) }

fn reasons_at(day: Day, read_at: Seconds, period: Period = :whole_day) -> List<(Origin, Int, Int)> {
  Account.of(day, period, read_at).reasons
    .map(reason => (reason.origin, reason.cents, reason.sales))
}

test "a minute's later sales are corrections from the second when it goes final" {
  expect reasons_at(opened(), 18 * 60 + 53) == [
    (:correction(:harbor, :outage), 388_31, 13),
    (:correction(:summit, :straggler), 50_39, 1),
    (:correction(:airport, :straggler), 21_15, 1),
    (:already_made, 344_25, 13),
    (:made_since, 3586_13, 150),
  ]
  expect reasons_at(opened(), 18 * 60 + 52) == [
    (:correction(:harbor, :outage), 231_32, 8),
    (:correction(:airport, :straggler), 21_15, 1),
    (:already_made, 551_63, 19),
    (:made_since, 3586_13, 150),
  ]
}

test "at opening time, every sale is made since" {
  expect reasons_at(opened(), 0) == [(:made_since, 15424_43, 642)]
}

test "with every store off, no minute goes final without one, and none is corrected" {
  var day = opened()
  for store in Store.all { day.set_connection(store, :offline) }
  day.run(600)
  read_at = day.now()
  for store in Store.all { day.set_connection(store, :online) }
  day.run(120)
  account = Account.of(day, :whole_day, read_at)
  expect account.row.as_read.cents == 15550_75 and account.row.as_read.gaps.is_empty()
  expect account.row.now.cents == 22756_13 and account.most_changed.is_empty()
  expect reasons_at(day, read_at) == [(:already_made, 5947_09, 259), (:made_since, 1258_29, 51)]
}

test "the ten o'clock hour has changed since noon by Harbor's outage alone" {
  var day = opened()
  day.set_connection(:harbor, :offline)
  day.run_to_end()
  noon = 3 * 3600
  expect Account.of(day, :hour(1), noon).reply() == """
    10:00 hour, as read at 12:00:00: $29,168.77, Final. It lacked Harbor for 60 minutes.
    +$8,996.06: 317 sales from Harbor, held up by an outage, in final minutes
    Now, at {format.clock(day.now())}: $38,164.83, Final. No final minute lacks a store.
    """
  expect reasons_at(day, noon, period: :hour(3))
    == [(:already_made, 38_35, 2), (:made_since, 38624_58, 1676)]
}

fn late(store: Store, cause: Cause, minute: Size, cents: Int) -> Receipt {
  sale = Sale { id: minute, store, at: 60 * minute, cents }
  Receipt { sale, was_held: cause == :outage, fate: :late, arrived_at: 1000 }
}

test "tied reasons go by store and then Outage first, and the earlier of tied minutes wins" {
  receipts = [
    late(:mall, :straggler, 3, 500),
    late(:mall, :outage, 2, 500),
    late(:airport, :straggler, 1, 500),
    late(:summit, :straggler, 4, 501),
    late(:airport, :outage, 11, 900),
    late(:airport, :outage, 10, 800),
  ]
  expect reasons_for(receipts, 600, 10).map(reason => reason.origin) == [
    :correction(:summit, :straggler),
    :correction(:airport, :straggler),
    :correction(:mall, :outage),
    :correction(:mall, :straggler),
    :already_made,
    :made_since,
  ]
  expect most_changed(receipts, 600, 10).map(minute => minute.number) == [4, 1, 2]
}

test "an account is the difference between the ledger then and the ledger now" (
  seed: u8,
  before: List<Meddling>,
  after: List<Meddling>,
) {
  set_time_limit(120s)
  var day = Day(seed, minutes: 20)
  for meddling in before {
    meddle(edit day, meddling)
    day.run(45)
  }

  (then, read_at) = (copy day.pipeline.ledger, day.now())
  for meddling in after {
    meddle(edit day, meddling)
    day.run(45)
  }

  (account, ledger) = (Account.of(day, :whole_day, read_at), day.pipeline.ledger)
  added = ledger.counted.values().filter(sale => not then.counted.has(sale.id))
  expect account.reasons.sum(reason => reason.sales) == added.size
  expect account.reasons.sum(reason => reason.cents) == account.row.change()
  for reason in account.reasons {
    sales = added.filter(sale => match reason.origin {
      :correction(store, cause) => then.is_final(sale.minute())
        and sale.store == store
        and day.receipts[sale.id].was_held == (cause == :outage)
      :already_made => not then.is_final(sale.minute()) and sale.at <= read_at
      :made_since => sale.at > read_at
    })

    expect reason.sales == sales.size
      and reason.sales > 0
      and reason.cents == sales.sum(it => it.cents)
  }

  changes = List.filled_by(then.finals.size, it => (then.total(it) - ledger.total(it), it))
  largest = changes.filter(it => it.0 < 0).sorted()
  expect account.most_changed.map(it => (-it.cents, Int(it.number)))
    == largest[..min(largest.size, 3)]
}

test "a day runs on until its last minutes have a store that dropped out just before closing" {
  var day = opening.morning(opening.first_seed + 110)
  day.policy = Policy { wait: 0, idle_after: 60 }
  closing = 60 * day.minutes
  day.run(closing - 55 - day.now())
  day.set_connection(:summit, :offline)
  day.run_to_end()
  last = explain(day, day.minutes - 1)
  expect last.minute.cents == 403_87 and last.warning() is none
  expect Account.of(day, :whole_day, closing + 11).reply() == """
    Whole day, as read at 17:00:11: $301,655.64, Final. It lacked Summit for 2 minutes.
    Nothing has changed in its total since it was read.
    Now, at 17:00:12: $301,655.64, Final. No final minute lacks a store.
    """
}

// A reply, with the total that it gives, and the minutes `start..end` that it's about.
data Sent { text: Text, cents: Int, start: Int, end: Int }

fn every_reply(day: Day, read_at: Seconds) -> List<Sent> {
  minutes = List.filled_by(day.minutes_begun(), number => explain(day, number)).map(it => Sent {
    text: it.reply(),
    cents: it.minute.cents,
    start: it.minute.number,
    end: it.minute.number + 1,
  })

  accounts = [Period.hour(0), Period.whole_day].map(period => Account.of(day, period, read_at))
  minutes + accounts.map(it => Sent {
    text: it.reply(),
    cents: it.row.now.cents,
    start: 0,
    end: day.minutes,
  })
}

test "no reply reads as an all-clear until the day is over, and then every one does" (
  seed: u8,
  meddlings: List<Meddling>,
) {
  set_time_limit(120s)
  var day = Day(seed, minutes: 4), all_clears = List<Sent>(), steps = 0
  while not day.is_over() {
    if meddlings.get(steps) is some(meddling) { meddle(edit day, meddling) }
    day.run(15)
    steps += 1
    for sent in every_reply(day, day.now() / 2) {
      expects_more = sent.text.contains("expect more")
      is_cautious = sent.text.ends_with("\nA late sale can still correct this total.")
      is_final = day.pipeline.watermark.time >= 60 * sent.end
      expect is_cautious == (is_final and not expects_more and not day.is_over())
      expect not (expects_more and day.is_over())
      if is_final and not expects_more and not is_cautious { all_clears.push(sent) }
    }
  }

  expect all_clears.size == day.minutes + 2
  for sent in all_clears {
    expect sent.cents == day.receipts.sum(it => if sent.start <= it.sale.minute() < sent.end {
      it.sale.cents
    } else {
      0
    })
  }
}
