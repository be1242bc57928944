// How a row's total as read became its total now.
import ../rules/sales { Seconds }
import ../sim/day { Day }
import ../sim/receipts { Receipt }
import ./format
import ./gaps { describe_gaps }
import ./outlook { Outlook, caution }
import ./reading { Period, Reading, Row, counted_between }
import ./reasons { Origin, Reason, correction_by, tally }

const minutes_offered = 3

// What corrections have added to a minute that was final when it was read.
pub data ChangedMinute { key number: Size, cents: Int }

pub data Account {
  read_at: Seconds,
  now: Seconds,
  row: Row,
  reasons: List<Reason>,
  most_changed: List<ChangedMinute>,
  is_day_over: Bool,
}

pub fn Account.of(day: Day, period: Period, read_at: Seconds) -> Account {
  claim result.row.period == period and result.row.describes(day, read_at)

  // The total as read plus the reasons is the total now, to the cent.
  claim result.row.as_read.cents + result.reasons.sum(reason => reason.cents)
    == result.row.now.cents

  // The reasons count as many sales as have arrived for the row since, and none of them is empty.
  claim result.reasons.sum(reason => reason.sales) == day.receipts.count(
    it => period.start() <= it.sale.minute() < period.end(day.minutes)
      and it.arrived_at is some(at)
      and at > read_at
  )
  claim every reason in result.reasons { reason.sales > 0 and reason.cents > 0 }

  final_minutes = day.coverage_at(read_at).final_minutes
  (start, end) = (period.start(), period.end(day.minutes))
  receipts = day.receipts_between(60 * start, 60 * end)
  prove cents_after(receipts, read_at)
    == day.receipts.sum(it => if start <= it.sale.minute() < end and it.arrived_after(read_at) {
      it.sale.cents
    } else {
      0
    })

  prove counted_between(day.receipts, start, end, read_at) + cents_after(receipts, read_at)
    == counted_between(day.receipts, start, end, day.now())
  Account {
    read_at,
    now: day.now(),
    row: Row.of(day, period, read_at),
    reasons: reasons_for(receipts, read_at, final_minutes),
    most_changed: most_changed(receipts, read_at, final_minutes),
    is_day_over: day.is_over(),
  }
}

fn origin_of(receipt: Receipt, read_at: Seconds, final_minutes: Size) -> Origin {
  sale = receipt.sale
  if sale.minute() < final_minutes { return correction_by(receipt) }

  if sale.at <= read_at { :already_made } else { :made_since }
}

fn reasons_for(receipts: [Receipt], read_at: Seconds, final_minutes: Size) -> List<Reason> {
  claim result.sum(reason => reason.cents) == cents_after(receipts, read_at)
  claim result.sum(reason => reason.sales) == receipts.count(it => it.arrived_after(read_at))
  claim every reason in result { reason.sales > 0 and reason.cents > 0 }

  tally(receipts, it => it.arrived_after(read_at), it => origin_of(it, read_at, final_minutes))
    .sorted_by(reason => rank(reason))
}

spec fn cents_after(receipts: [Receipt], second: Seconds) -> Int {
  receipts.sum(it => if it.arrived_after(second) { it.sale.cents } else { 0 })
}

// The largest corrections come first, and a tie goes by store name and then to an outage.
fn rank(reason: Reason) -> (Int, Int, Text, Bool) {
  match reason.origin {
    :correction(store, cause) => (1, -reason.cents, store.label, cause != :outage)
    :already_made => (2, 0, "", false)
    :made_since => (3, 0, "", false)
  }
}

// The receipts are in order of time.
fn most_changed(receipts: [Receipt], read_at: Seconds, final_minutes: Size) -> List<ChangedMinute> {
  var minutes = Map<Size, ChangedMinute>()
  for receipt in receipts {
    number = receipt.sale.minute()
    if number >= final_minutes { break }
    if receipt.arrived_after(read_at) {
      minutes.get_or_insert(number, ChangedMinute { number, cents: 0 }).cents += receipt.sale.cents
    }
  }

  var changed = minutes.values().sorted_by(minute => (-minute.cents, minute.number))
  changed.truncate(minutes_offered)
  changed
}

// An account covers provisional minutes too, so it says where its corrections were.
pub fn describe_reason(reason: Reason) -> Text {
  if reason.origin is :correction(_, _) {
    "{reason.text()}, in final minutes"
  } else {
    reason.text()
  }
}

pub const unchanged = "Nothing has changed in its total since it was read."

pub fn Account.warning(self) -> Text? {
  "It lacks {try describe_gaps(@row.now.gaps)}, so expect more."
}

// A message to paste.
pub fn Account.reply(self) -> Text {
  lacks_none = "No final minute lacks a store."
  match Outlook.of(@warning(), @row.now.state == :final, @is_day_over) {
    :expect_more(warning) => "{@reply_body()} {warning}"
    :can_be_corrected => "{@reply_body()} {lacks_none}\n{caution}"
    :nothing_to_add => "{@reply_body()} {lacks_none}"
  }
}

fn Account.reply_body(self) -> Text {
  var text = "{@row.period.name()}, as read at {summary(@read_at, @row.as_read)}"
  if describe_gaps(@row.as_read.gaps) is some(stores) { text += " It lacked {stores}." }
  for reason in @reasons {
    text += "\n+{format.dollars(reason.cents)}: {describe_reason(reason)}"
  }

  if @reasons.is_empty() { text += "\n{unchanged}" }
  "{text}\nNow, at {summary(@now, @row.now)}"
}

fn summary(at: Seconds, total: Reading) -> Text {
  "{format.clock(at)}: {format.dollars(total.cents)}, {total.state.label}."
}
