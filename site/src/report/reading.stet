// The analyst's report: what an hour or the whole day stood at, at any second so far.
import ../rules/coverage { lacks }
import ../rules/pipeline { Pipeline }
import ../rules/sales { Seconds }
import ../sim/day { Day, counted_in }
import ../sim/receipts { Receipt }
import ./format
import ./gaps { Gap, gaps_in }

// Hours are numbered from 0, as minutes are.
pub type Period = hour(Size) | whole_day

// A period is the minutes from `start` up to, but not including, `end`.
pub fn Period.start(self) -> Int {
  if self is :hour(number) { 60 * number } else { 0 }
}

pub fn Period.end(self, day_minutes: Size) -> Int {
  if self is :hour(number) { min(60 * number + 60, day_minutes) } else { day_minutes }
}

pub fn Period.name(self) -> Text {
  if self is :hour(_) { "{format.minute_name(@start())} hour" } else { "Whole day" }
}

pub table RowState | label: Str {
  not_begun        | "Not begun"
  provisional      | "Provisional"
  final            | "Final"
}

pub data Reading { cents: Int, state: RowState, gaps: List<Gap> }

// What a reading of the minutes `start..end` means, in terms of the pipeline at that second.
pub spec fn Reading.describes(self, then: Pipeline, start: Int, end: Int) -> Bool {
  @cents == range_list(start, end).sum(minute => then.ledger.total(minute))
    and (@state == :not_begun) == (then.now() < 60 * start)
    and (@state == :final) == (@state != :not_begun and end <= then.ledger.finals.size)
    and every gap: Gap {
      @gaps.has(gap)
        == (gap.minutes > 0
          and gap.minutes == range_list(start, end).count(it => lacks(then, it, gap.store)))
    }
}

// How a period stood when the clock showed `at`.
pub fn Reading.of(day: Day, period: Period, at: Seconds) -> Reading {
  claim every then: Pipeline {
    if day.recalls(then) and then.now() == at {
      result.describes(then, period.start(), period.end(day.minutes))
    }
  }

  (start, end) = (period.start(), period.end(day.minutes))
  coverage = day.coverage_at(at)
  Reading {
    cents: total_at(day, start, end, at),
    state: if at < 60 * start {
      :not_begun
    } else if coverage.final_minutes < end {
      :provisional
    } else {
      :final
    },
    gaps: gaps_in(coverage, start, end),
  }
}

// The ledger has only the present totals, so earlier ones take a pass over the sales.
fn total_at(day: Day, start: Int, end: Int, at: Seconds) -> Int {
  claim result == counted_between(day.receipts, start, end, at)
  claim every then: Pipeline {
    if day.recalls(then) and then.now() == at {
      result == range_list(start, end).sum(minute => then.ledger.total(minute))
    }
  } by {
    if day.recalls(then) and then.now() == at { minutes_add_up(day, then, start, end) }
  }

  if at < day.now() {
    receipts = day.receipts_between(60 * start, 60 * end)
    return receipts.sum(it => if it.had_arrived(at) { it.sale.cents } else { 0 })
  }

  var cents = 0
  for minute in start..end {
    invariant cents == counted_between(day.receipts, start, minute, at)

    cents += day.pipeline.ledger.total(minute)
  }

  cents
}

pub spec fn counted_between(receipts: [Receipt], start: Int, end: Int, second: Seconds) -> Int {
  receipts.sum(it => if start <= it.sale.minute() < end and it.had_arrived(second) {
    it.sale.cents
  } else {
    0
  })
}

proof fn minutes_add_up(day: Day, then: Pipeline, start: Int, end: Int) {
  require day.recalls(then)
  decreases max(end - start, 0)
  claim range_list(start, end).sum(minute => then.ledger.total(minute))
    == counted_between(day.receipts, start, end, then.now())

  if start < end {
    minutes_add_up(day, then, start, end - 1)
    prove then.ledger.total(end - 1) == counted_in(day.receipts, end - 1, then.now())
  }
}

pub data Row { period: Period, as_read: Reading, now: Reading }

// The row has what the pipeline had at `read_at`, and what it has now.
pub spec fn Row.describes(self, day: Day, read_at: Int) -> Bool {
  (start, end) = (@period.start(), @period.end(day.minutes))
  @now.describes(day.pipeline, start, end) and every then: Pipeline {
    if day.recalls(then) and then.now() == read_at { @as_read.describes(then, start, end) }
  }
}

pub fn Row.of(day: Day, period: Period, read_at: Seconds) -> Row {
  claim result.period == period and result.describes(day, read_at)

  Row { period, as_read: Reading.of(day, period, read_at), now: Reading.of(day, period, day.now()) }
}

pub fn Row.change(self) -> Int { @now.cents - @as_read.cents }

// Each hour that has begun, and then the whole day.
pub fn rows(day: Day, read_at: Seconds) -> List<Row> {
  claim every row in result { row.describes(day, read_at) }
  claim result.size - 1 == min(day.now() / 3600 + 1, (day.minutes + 59) / 60)
  claim every hour in 0..result.size - 1 { result[hour].period == :hour(hour) }

  // The hours add up to the day.
  claim result.last() is some(whole)
    and whole.period == :whole_day
    and result[..result.size - 1].sum(it => it.as_read.cents) == whole.as_read.cents
    and result[..result.size - 1].sum(it => it.now.cents) == whole.now.cents

  var hours = List<Row>()
  for hour in 0..day.minutes_begun().ceil_div(60) {
    invariant hours.sum(it => it.as_read.cents)
      == counted_between(day.receipts, 0, 60 * hour, read_at)
    invariant hours.sum(it => it.now.cents)
      == counted_between(day.receipts, 0, 60 * hour, day.now())

    hours.push(Row.of(day, :hour(hour), read_at))
  }

  hours + [Row.of(day, :whole_day, read_at)]
}
