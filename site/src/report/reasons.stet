// Both replies explain a total's change by tallying the sales that have arrived since.
import ../rules/sales { Store }
import ../sim/receipts { Receipt }
import ./fates { Cause, cause_of }

// Why a sale wasn't in the earlier total. One that's missing from a final total is a correction.
pub type Origin = correction(Store, Cause) | already_made | made_since

pub fn correction_by(receipt: Receipt) -> Origin {
  :correction(receipt.sale.store, cause_of(receipt))
}

// The sales that share an origin.
pub data Reason { key origin: Origin, sales: Int = 0, cents: Int = 0 }

pub fn Reason.text(self) -> Text {
  sales = @sales.with_noun("sale", "sales")
  match @origin {
    :correction(store, cause) => "{sales} from {store.label}, {cause.phrase}"
    :already_made => "{sales} already made, in minutes that were provisional"
    :made_since => "{sales} made since"
  }
}

// Adds up the new sales by their origins. The reasons are in the order of their first receipts.
pub fn tally(
  receipts: [Receipt],
  is_new: fn(Receipt) -> Bool,
  origin_of: fn(Receipt) -> Origin,
) -> List<Reason> {
  claim result.sum(reason => reason.cents)
    == receipts.sum(it => if is_new(it) { it.sale.cents } else { 0 })
  claim result.sum(reason => reason.sales) == receipts.count(it => is_new(it))
  claim every reason in result { reason.sales > 0 and reason.cents > 0 }

  var reasons = Map<Origin, Reason>()
  for index, receipt in receipts {
    invariant reasons.values().sum(reason => reason.cents)
      == receipts[..index].sum(it => if is_new(it) { it.sale.cents } else { 0 })
    invariant reasons.values().sum(reason => reason.sales)
      == receipts[..index].count(it => is_new(it))
    invariant every _, reason in reasons { reason.sales > 0 and reason.cents > 0 }

    if not is_new(receipt) { continue }

    origin = origin_of(receipt)
    edit reason = reasons.get_or_insert(origin, Reason { origin })
    reason.sales += 1
    reason.cents += receipt.sale.cents
  }

  reasons.values()
}
