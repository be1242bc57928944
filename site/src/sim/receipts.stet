// A day has a receipt for each sale, from the moment when it's rung up.
import ../rules/sales { Sale, Seconds }

pub type Fate = on_the_way | on_time | late

// What has become of a sale. `was_held` says that an outage kept it in its store for a while.
pub data Receipt {
  sale: Sale,
  was_held: Bool,
  fate: Fate = :on_the_way,
  arrived_at: Seconds? = none,
  copies_dropped: Int = 0,
}

pub fn Receipt.had_arrived(self, second: Int) -> Bool { @arrived_at is some(at) and at <= second }

pub fn Receipt.arrived_after(self, second: Int) -> Bool { @arrived_at is some(at) and at > second }

// Claims add up receipts with these two.
pub spec fn cents_in(receipts: [Receipt], minute: Int, fate: Fate) -> Int {
  receipts.sum(it => if it.fate == fate and it.sale.minute() == minute { it.sale.cents } else { 0 })
}

pub spec fn taken_before(receipts: [Receipt], minute: Int) -> Int {
  receipts.sum(it => if it.sale.minute() < minute { it.sale.cents } else { 0 })
}
