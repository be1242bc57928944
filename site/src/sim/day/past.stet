// A day's record of its past seconds, from which a report can be read as it stood at any of them.
//
// The pipeline doesn't remember them itself. So as each second ends, `Day.tick` adds its coverage
// to `past`. That second's totals needn't be kept, since each receipt says when it arrived.
part of day

pub fn Day.coverage_at(self, second: Seconds) -> Coverage {
  require second <= @now()
  claim every then: Pipeline {
    if @recalls(then) and then.now() == second { result.describes(then) }
  }

  if second == @now() { Coverage.of(@pipeline) } else { @past[second] }
}

// The day's records of the second `then.now()` have the totals and the coverage of that pipeline.
pub spec fn Day.recalls(self, then: Pipeline) -> Bool {
  is_on_record(then, @pipeline, @past, @receipts)
}

spec fn Day.recalls_as_much_as(self, earlier: Day) -> Bool {
  every then: Pipeline {
    if earlier.recalls(then) { @recalls(then) }
  }
}

// Every method keeps what's recalled, so a day recalls each pipeline that it has ever shown.
pub proof fn recalls_the_present(day: Day) { claim day.recalls(day.pipeline) }

spec fn is_on_record(
  then: Pipeline,
  present: Pipeline,
  past: [Coverage],
  receipts: [Receipt],
) -> Bool {
  second = then.watermark.now
  if second >= past.size { return identical(then, present) }

  past[second].describes(then) and every minute: Int {
    then.ledger.total(minute) == counted_in(receipts, minute, second)
  }
}

// There's a record of each second before `now`, and of when each counted sale arrived.
spec fn is_fully_recorded(past: [Coverage], receipts: [Receipt], now: Int) -> Bool {
  past.size == now and every receipt in receipts {
    if receipt.arrived_at is some(at) {
      receipt.fate != :on_the_way and at <= now
    } else {
      receipt.fate == :on_the_way
    }
  }
}

pub spec fn counted_in(receipts: [Receipt], minute: Int, second: Int) -> Int {
  receipts.sum(it => if it.sale.minute() == minute and it.arrived_at is some(at) and at <= second {
    it.sale.cents
  } else {
    0
  })
}

spec fn keeps_arrivals(before: [Receipt], after: [Receipt], until: Int) -> Bool {
  every second in 0..until {
    every minute: Int {
      counted_in(after, minute, second) == counted_in(before, minute, second)
    }
  }
}

// So the second that's ending can go on record without its totals.
proof fn arrivals_give_the_totals(day: Day) {
  claim every minute: Int {
    day.pipeline.ledger.total(minute) == counted_in(day.receipts, minute, day.past.size)
  }
}
