// The made-up customers.
import random { Rng }
import ../rules/sales { Price, Seconds, Store }

data Trade { sales_a_minute: F64, typical_cents: F64 }

table trade_at(store: Store) -> Trade {
  :airport  => Trade { sales_a_minute: 5.0, typical_cents: 2200.0 }
  :downtown => Trade { sales_a_minute: 7.0, typical_cents: 1400.0 }
  :harbor   => Trade { sales_a_minute: 5.0, typical_cents: 2600.0 }
  :mall     => Trade { sales_a_minute: 6.0, typical_cents: 1800.0 }
  :summit   => Trade { sales_a_minute: 4.0, typical_cents: 2900.0 }
}

// Returns the price of the sale that the store makes in this second, if it makes one.
pub fn ring_up(store: Store, now: Seconds, edit rng: Rng) -> Price? {
  trade = trade_at(store)

  // Trade swells and fades about every quarter of an hour, so that the minutes differ.
  swell = 1.0 + 0.25 * (F64(now) / 140.0).sin()
  if not rng.chance(swell * trade.sales_a_minute / 60.0) { return none }

  (trade.typical_cents * (0.45 * rng.normal()).exp()).to_int_clamped(100, 20_000)
}
