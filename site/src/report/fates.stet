// What the page says became of a single sale, and why it was late.
import ../sim/receipts { Receipt }
import ./format

pub table Cause | label: Str  | phrase: Str {
  outage        | "Outage"    | "held up by an outage"
  straggler     | "Straggler" | "slow on the network"
}

pub fn cause_of(receipt: Receipt) -> Cause {
  if receipt.was_held { :outage } else { :straggler }
}

pub fn describe_sale(receipt: Receipt) -> Text {
  fate = match receipt.fate {
    :on_the_way => "not yet arrived"
    :on_time => "counted in time"
    :late => "counted as a correction"
  }

  text = "{format.dollars(receipt.sale.cents)} at {format.clock(receipt.sale.at)}, {fate}"
  if receipt.copies_dropped == 0 { return text }

  "{text}, {receipt.copies_dropped.with_noun("duplicate", "duplicates")} dropped"
}
