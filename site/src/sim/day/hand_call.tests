import ../meddling { Meddling, Tens, meddle }
import ../opening { first_seed, morning }

fn called_by_hand(day: Day) -> List<Int> {
  finals = day.pipeline.ledger.finals
  List.filled_by(finals.size, minute => minute).filter(minute => finals[minute].by_hand)
}

test "of several calls in one second the latest minute counts, and a refused one is forgotten" {
  var day = morning(first_seed)
  day.policy.wait = 120
  day.run(120)
  for minute in each([24, 25, 26], [26, 25, 24]) { day.call_final(minute) }
  expect [23, 24, 25, 26].map(it => day.is_about_to_call(it)) == [false, true, true, false]
  day.run(5 * 60)
  expect called_by_hand(day) == [24, 25]
}

test "a call lapses if a lower idle limit leaves every store idle in its second" {
  var day = morning(first_seed)
  day.policy = Policy { wait: 120, idle_after: 600 }
  for store in Store.all { day.set_connection(store, :offline) }
  day.run(5 * 60)
  day.call_final(23)
  expect day.is_about_to_call(23)
  day.policy.idle_after = 60
  expect not day.is_about_to_call(23)

  day.run(1)
  expect not day.pipeline.ledger.is_final(23)
  for store in Store.all { day.set_connection(store, :online) }
  day.run(5 * 60)
  expect day.pipeline.ledger.is_final(23) and called_by_hand(day).is_empty()
}

test "calling the last minute by hand ends the day only once every sale is in" {
  var day = Day(1, minutes: 2)
  day.policy.wait = 120
  day.jam(120)
  day.run(135)
  day.call_final(1)
  day.run(1)
  expect called_by_hand(day) == [0, 1] and not day.is_over()
  day.run_to_end()
  expect day.pipeline.ledger.total(0) + day.pipeline.ledger.total(1)
    == day.receipts.sum(it => it.sale.cents)
}

// She meddles, calls the minute that's `back` before the clock's, and waits.
data Turn { meddling: Meddling, back: Tens, seconds: Tens }
type Turns = List<Turn> where it.size <= 12

test "a day with calls by hand differs from one without only in the minutes that they made final" (
  seed: u8,
  turns: Turns,
) {
  set_time_limit(120s)
  var called = Day(seed, minutes: 60)
  called.policy.wait = 120
  called.run(200)
  var plain = copy called, call_end = 0, early = List<Int>()
  for turn in turns {
    if turn.meddling is not :call_final(_) {
      meddle(edit called, turn.meddling)
      meddle(edit plain, turn.meddling)
    }

    minute = called.now() / 60 - turn.back % 3
    was_final = called.pipeline.ledger.finals.size
    is_offered = obstacle(called.pipeline, called.policy, minute) is none
    called.call_final(minute)
    expect called.is_about_to_call(minute) == is_offered

    for second in 0..=5 * turn.seconds {
      called.run(1)
      plain.run(1)
      if second == 0 and is_offered {
        call_end = 60 * (minute + 1)
        for number in max(was_final, plain.pipeline.ledger.finals.size)..=minute {
          early.push(number)
        }
      }

      expect called.pipeline.watermark.time == max(plain.pipeline.watermark.time, call_end)
    }

    expect called_by_hand(called) == early and called.policy == plain.policy
    expect called.what_if.families == plain.what_if.families
    for number in 0..called.minutes_begun() {
      expect called.pipeline.ledger.total(number) == plain.pipeline.ledger.total(number)
    }
  }
}
