// The answer to an analyst who asks why a minute's total changed.
import ../rules/coverage { Coverage, lacks }
import ../rules/ledger { Final }
import ../rules/sales { Store }
import ../sim/day { Day }
import ../sim/receipts { Fate, Receipt, cents_in }
import ./format
import ./gaps { Gap, gaps_in }
import ./minutes { Minute }
import ./outlook { Outlook, caution }
import ./reasons { Reason, correction_by, tally }

// The words that follow "called final", in the panel and in the reply.
pub fn how_called(first: Final) -> Text {
  when = "at {format.clock(first.at)}"
  if first.by_hand { "early, by hand, {when}" } else { when }
}

// `missing_cents` is what was sold in the minute and still hasn't arrived.
pub data Explanation {
  minute: Minute,
  reasons: List<Reason>,
  missing_cents: Int,
  gaps: List<Gap>,
  is_day_over: Bool,
}

pub fn explain(day: Day, number: Size) -> Explanation {
  claim result.minute == minutes.summarize(day.pipeline, number)

  // The reasons account for every cent by which the total has changed since it was called final.
  claim result.reasons.sum(reason => reason.cents) == result.minute.corrected_cents()

  // What's counted and what's missing add up to what the tills took.
  claim result.minute.cents + result.missing_cents
    == day.receipts.sum(it => if it.sale.minute() == number { it.sale.cents } else { 0 })

  claim every store: Store {
    result.gaps.any(gap => gap.store == store) == lacks(day.pipeline, number, store)
  }

  receipts = day.receipts_between(60 * number, 60 * number + 60)
  prove every fate: Fate {
    cents_with(receipts, fate) == cents_in(day.receipts, number, fate)
  }

  // Each sale has one of the three fates.
  prove day.receipts.sum(it => if it.sale.minute() == number { it.sale.cents } else { 0 })
    == cents_in(day.receipts, number, :on_the_way)
      + cents_in(day.receipts, number, :on_time)
      + cents_in(day.receipts, number, :late)

  late = tally(receipts, it => it.fate == :late, it => correction_by(it))
  Explanation {
    minute: minutes.summarize(day.pipeline, number),
    // The sort is stable, so a tie goes to the reason with the earlier sale.
    reasons: late.sorted_by(reason => -reason.cents),
    missing_cents: receipts.sum(it => if it.fate == :on_the_way { it.sale.cents } else { 0 }),
    gaps: gaps_in(Coverage.of(day.pipeline), number, number + 1),
    is_day_over: day.is_over(),
  }
}

spec fn cents_with(receipts: [Receipt], fate: Fate) -> Int {
  receipts.sum(it => if it.fate == fate { it.sale.cents } else { 0 })
}

pub fn Explanation.warning(self) -> Text? {
  if @gaps.is_empty() { return none }

  "It still lacks {format.names(@gaps.map(gap => gap.store.label))}, so expect more."
}

// A message to paste. It leaves out what's still missing, which a real pipeline wouldn't know.
pub fn Explanation.reply(self) -> Text {
  match Outlook.of(@warning(), @minute.first is not none, @is_day_over) {
    :expect_more(warning) => "{@reply_body()}\n{warning}"
    :can_be_corrected => "{@reply_body()}\n{caution}"
    :nothing_to_add => @reply_body()
  }
}

fn Explanation.reply_body(self) -> Text {
  (name, total) = (format.minute_name(@minute.number), format.dollars(@minute.cents))
  first = @minute.first else return "{name} stands at {total}, but is still provisional."
  opening = "{name} was called final {how_called(first)}, at {format.dollars(first.cents)}."
  if @reasons.is_empty() { return "{opening} It hasn't changed since." }

  lines = @reasons.map(reason => "\n+{format.dollars(reason.cents)}: {reason.text()}")
  "{opening} It's now {total}, because of what arrived afterward:{lines.join("")}"
}
