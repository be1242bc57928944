// How a row's total as read became its total now.
import ../rules/sales { Seconds, Store }
import ../sim/day { Day }
import ../sim/receipts { Receipt }
import ./explanation { Cause, cause_of, caution }
import ./format
import ./reading { Period, Reading, Row, counted_between }

const minutes_offered = 3

// Why a sale wasn't in the report when it was read.
pub type Origin = correction(Store, Cause) | already_made | made_since

pub data Line { key origin: Origin, sales: Int = 0, cents: Int = 0 }

// What corrections have added to a minute that was final when it was read.
pub data ChangedMinute { key number: Size, cents: Int }

pub data Account {
  read_at: Seconds,
  now: Seconds,
  row: Row,
  lines: List<Line>,
  most_changed: List<ChangedMinute>,
  is_day_over: Bool,
}

pub fn Account.of(day: Day, period: Period, read_at: Seconds) -> Account {
  claim result.row.period == period and result.row.describes(day, read_at)

  // The total as read plus the lines is the total now, to the cent.
  claim result.row.as_read.cents + result.lines.sum(line => line.cents) == result.row.now.cents

  // The lines count as many sales as have arrived for the row since, and none of them is empty.
  claim result.lines.sum(line => line.sales) == day.receipts.count(
    it => period.start() <= it.sale.minute() < period.end(day.minutes)
      and it.arrived_at is some(at)
      and at > read_at
  )
  claim every line in result.lines { line.sales > 0 and line.cents > 0 }

  final_minutes = day.coverage_at(read_at).final_minutes
  (start, end) = (period.start(), period.end(day.minutes))
  receipts = day.receipts_between(60 * start, 60 * end)
  prove cents_after(receipts, read_at)
    == day.receipts.sum(it => if start <= it.sale.minute() < end and it.arrived_after(read_at) {
      it.sale.cents
    } else {
      0
    })

  prove counted_between(day.receipts, start, end, read_at) + cents_after(receipts, read_at)
    == counted_between(day.receipts, start, end, day.now())
  Account {
    read_at,
    now: day.now(),
    row: Row.of(day, period, read_at),
    lines: lines_for(receipts, read_at, final_minutes),
    most_changed: most_changed(receipts, read_at, final_minutes),
    is_day_over: day.is_over(),
  }
}

fn origin_of(receipt: Receipt, read_at: Seconds, final_minutes: Size) -> Origin {
  sale = receipt.sale
  if sale.minute() < final_minutes { return :correction(sale.store, cause_of(receipt)) }

  if sale.at <= read_at { :already_made } else { :made_since }
}

fn lines_for(receipts: [Receipt], read_at: Seconds, final_minutes: Size) -> List<Line> {
  claim result.sum(line => line.cents) == cents_after(receipts, read_at)
  claim result.sum(line => line.sales) == receipts.count(it => it.arrived_after(read_at))
  claim every line in result { line.sales > 0 and line.cents > 0 }

  var lines = Map<Origin, Line>()
  for index, receipt in receipts {
    invariant lines.values().sum(line => line.cents) == cents_after(receipts[..index], read_at)
    invariant lines.values().sum(line => line.sales)
      == receipts[..index].count(it => it.arrived_after(read_at))
    invariant every _, line in lines { line.sales > 0 and line.cents > 0 }

    if not receipt.arrived_after(read_at) { continue }

    origin = origin_of(receipt, read_at, final_minutes)
    edit line = lines.get_or_insert(origin, Line { origin })
    line.sales += 1
    line.cents += receipt.sale.cents
  }

  lines.values().sorted_by(line => line.rank())
}

spec fn cents_after(receipts: [Receipt], second: Seconds) -> Int {
  receipts.sum(it => if it.arrived_after(second) { it.sale.cents } else { 0 })
}

fn Line.rank(self) -> (Int, Int, Text, Bool) {
  match @origin {
    :correction(store, cause) => (1, -@cents, store.label, cause != :outage)
    :already_made => (2, 0, "", false)
    :made_since => (3, 0, "", false)
  }
}

// The receipts are in order of time.
fn most_changed(receipts: [Receipt], read_at: Seconds, final_minutes: Size) -> List<ChangedMinute> {
  var minutes = Map<Size, ChangedMinute>()
  for receipt in receipts {
    number = receipt.sale.minute()
    if number >= final_minutes { break }
    if receipt.arrived_after(read_at) {
      minutes.get_or_insert(number, ChangedMinute { number, cents: 0 }).cents += receipt.sale.cents
    }
  }

  var changed = minutes.values().sorted_by(minute => (-minute.cents, minute.number))
  changed.truncate(minutes_offered)
  changed
}

pub fn Line.text(self) -> Text {
  sales = @sales.with_noun("sale", "sales")
  match @origin {
    :correction(store, cause) => "{sales} from {store.label}, {cause.phrase}, in final minutes"
    :already_made => "{sales} already made, in minutes that were provisional"
    :made_since => "{sales} made since"
  }
}

pub const unchanged = "Nothing has changed in its total since it was read."

pub fn Account.warning(self) -> Text? { "It lacks {try @row.now.lacking()}, so expect more." }

// A message to paste.
pub fn Account.reply(self) -> Text {
  var text = "{@row.period.name()}, as read at {summary(@read_at, @row.as_read)}"
  if @row.as_read.lacking() is some(stores) { text += " It lacked {stores}." }
  for line in @lines { text += "\n+{format.dollars(line.cents)}: {line.text()}" }
  if @lines.is_empty() { text += "\n{unchanged}" }
  text += "\nNow, at {summary(@now, @row.now)}"
  if @warning() is some(warning) { return "{text} {warning}" }

  text += " No final minute lacks a store."
  if @row.now.state == :final and not @is_day_over { text += "\n{caution}" }
  text
}

fn summary(at: Seconds, total: Reading) -> Text {
  "{format.clock(at)}: {format.dollars(total.cents)}, {total.state.label}."
}
