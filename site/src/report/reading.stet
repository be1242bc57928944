// The analyst's report: what an hour or the whole day stood at, at any second so far.
import ../rules/sales { Seconds, Store }
import ../sim/day { Day }
import ./format

// Hours are numbered from 0, as minutes are.
pub type Period = hour(Size) | whole_day

// A period is the minutes from `start` up to, but not including, `end`.
pub fn Period.start(self) -> Int {
  if self is :hour(number) { 60 * number } else { 0 }
}

pub fn Period.end(self, day_minutes: Size) -> Int {
  if self is :hour(number) { min(60 * number + 60, day_minutes) } else { day_minutes }
}

pub fn Period.name(self) -> Text {
  if self is :hour(_) { "{format.minute_name(@start())} hour" } else { "Whole day" }
}

pub table State | label: Str {
  not_begun     | "Not begun"
  provisional   | "Provisional"
  final         | "Final"
}

// This many final minutes lack the store.
pub data Gap { key store: Store, minutes: Int }

pub fn Gap.text(self) -> Text {
  "{@store.label} for {@minutes.with_noun("minute", "minutes")}"
}

pub data Reading { cents: Int, state: State, gaps: List<Gap> }

// How a period stood when the clock showed `at`.
pub fn Reading.of(day: Day, period: Period, at: Seconds) -> Reading {
  (start, end) = (period.start(), period.end(day.minutes))
  coverage = day.coverage_at(at)
  gaps = Store.all.map(store => Gap { store, minutes: coverage.minutes_lacking(store, start, end) })
  Reading {
    cents: total_at(day, start, end, at),
    state: if at < 60 * start {
      :not_begun
    } else if coverage.final_minutes < end {
      :provisional
    } else {
      :final
    },
    gaps: gaps.filter(gap => gap.minutes > 0),
  }
}

// The ledger has only the present totals, so earlier ones take a pass over the sales.
fn total_at(day: Day, start: Int, end: Int, at: Seconds) -> Int {
  if at < day.now() {
    receipts = day.receipts_between(60 * start, 60 * end)
    return receipts.sum(it => if it.had_arrived(at) { it.sale.cents } else { 0 })
  }

  var cents = 0
  for minute in start..end { cents += day.pipeline.ledger.total(minute) }
  cents
}

pub fn Reading.lacking(self) -> Text? {
  if @gaps.is_empty() { return none }

  texts = @gaps.map(gap => gap.text())
  format.names(texts.map(text => text[..]))
}

pub data Row { period: Period, as_read: Reading, now: Reading }

pub fn Row.of(day: Day, period: Period, read_at: Seconds) -> Row {
  Row { period, as_read: Reading.of(day, period, read_at), now: Reading.of(day, period, day.now()) }
}

pub fn Row.change(self) -> Int { @now.cents - @as_read.cents }

// Each hour that has begun, and then the whole day.
pub fn rows(day: Day, read_at: Seconds) -> List<Row> {
  hours = List.filled_by(day.minutes_begun().ceil_div(60), it => Row.of(day, :hour(it), read_at))
  hours + [Row.of(day, :whole_day, read_at)]
}
