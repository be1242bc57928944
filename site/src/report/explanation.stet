// The answer to an analyst who asks why a minute's total changed.
import ../rules/coverage { Coverage, lacks }
import ../rules/ledger { Final }
import ../rules/sales { Store }
import ../sim/day { Day }
import ../sim/receipts { Fate, Receipt, cents_in }
import ./format
import ./minutes { Minute }

pub table Cause | label: Str  | phrase: Str {
  outage        | "Outage"    | "held up by an outage"
  straggler     | "Straggler" | "slow on the network"
}

pub fn cause_of(receipt: Receipt) -> Cause {
  if receipt.was_held { :outage } else { :straggler }
}

pub fn describe_sale(receipt: Receipt) -> Text {
  fate = match receipt.fate {
    :on_the_way => "not yet arrived"
    :on_time => "counted in time"
    :late => "counted as a correction"
  }

  text = "{format.dollars(receipt.sale.cents)} at {format.clock(receipt.sale.at)}, {fate}"
  if receipt.copies_dropped == 0 { return text }

  "{text}, {receipt.copies_dropped.with_noun("duplicate", "duplicates")} dropped"
}

// The words that follow "called final", in the panel and in the reply.
pub fn how_called(first: Final) -> Text {
  when = "at {format.clock(first.at)}"
  if first.by_hand { "early, by hand, {when}" } else { when }
}

// The late sales that share a store and a cause.
pub data Reason { store: Store, cause: Cause, sales: Int = 0, cents: Int = 0 }

pub fn Reason.text(self) -> Text {
  "{@sales.with_noun("sale", "sales")} from {@store.label}, {@cause.phrase}"
}

// `missing_cents` is what was sold in the minute and still hasn't arrived.
pub data Explanation {
  minute: Minute,
  reasons: List<Reason>,
  missing_cents: Int,
  lacking: List<Store>,
  is_day_over: Bool,
}

pub fn explain(day: Day, number: Size) -> Explanation {
  claim result.minute == minutes.summarize(day.pipeline, number)

  // The reasons account for every cent by which the total has changed since it was called final.
  claim result.reasons.sum(reason => reason.cents) == result.minute.corrected_cents()

  // What's counted and what's missing add up to what the tills took.
  claim result.minute.cents + result.missing_cents
    == day.receipts.sum(it => if it.sale.minute() == number { it.sale.cents } else { 0 })

  claim every store: Store {
    result.lacking.has(store) == lacks(day.pipeline, number, store)
  }

  var reasons = Map<(Store, Cause), Reason>(), missing_cents = 0
  receipts = day.receipts_between(60 * number, 60 * number + 60)
  prove every fate: Fate {
    cents_with(receipts, fate) == cents_in(day.receipts, number, fate)
  }

  for index, receipt in receipts {
    invariant missing_cents == cents_with(receipts[..index], :on_the_way)
    invariant reasons.values().sum(it => it.cents) == cents_with(receipts[..index], :late)

    if receipt.fate == :on_the_way { missing_cents += receipt.sale.cents }
    if receipt.fate != :late { continue }

    (store, cause) = (receipt.sale.store, cause_of(receipt))
    edit reason = reasons.get_or_insert((store, cause), Reason { store, cause })
    reason.sales += 1
    reason.cents += receipt.sale.cents
  }

  // Each sale has one of the three fates.
  prove day.receipts.sum(it => if it.sale.minute() == number { it.sale.cents } else { 0 })
    == cents_in(day.receipts, number, :on_the_way)
      + cents_in(day.receipts, number, :on_time)
      + cents_in(day.receipts, number, :late)

  covered = Coverage.of(day.pipeline)
  Explanation {
    minute: minutes.summarize(day.pipeline, number),
    reasons: reasons.values().sorted_by(reason => -reason.cents),
    missing_cents,
    lacking: Store.all.filter(store => covered.minutes_lacking(store, number, number + 1) > 0),
    is_day_over: day.is_over(),
  }
}

spec fn cents_with(receipts: [Receipt], fate: Fate) -> Int {
  receipts.sum(it => if it.fate == fate { it.sale.cents } else { 0 })
}

pub fn Explanation.warning(self) -> Text? {
  if @lacking.is_empty() { return none }

  "It still lacks {format.names(@lacking.map(store => store.label))}, so expect more."
}

// The last line of a reply for a final total that lacks no store, until the day is over.
pub const caution = "A late sale can still correct this total."

// A message to paste. It leaves out what's still missing, which a real pipeline wouldn't know.
pub fn Explanation.reply(self) -> Text {
  if @warning() is some(warning) { return "{@history()}\n{warning}" }

  if @minute.first is none or @is_day_over { @history() } else { "{@history()}\n{caution}" }
}

fn Explanation.history(self) -> Text {
  (name, total) = (format.minute_name(@minute.number), format.dollars(@minute.cents))
  first = @minute.first else return "{name} stands at {total}, but is still provisional."
  opening = "{name} was called final {how_called(first)}, at {format.dollars(first.cents)}."
  if @reasons.is_empty() { return "{opening} It hasn't changed since." }

  lines = @reasons.map(reason => "\n+{format.dollars(reason.cents)}: {reason.text()}")
  "{opening} It's now {total}, because of what arrived afterward:{lines.join("")}"
}
