// The books: each minute's total, what it was when it was called final, and every change since.
import ./sales { Sale, Seconds }

// A minute's total as it was first called final, and when that was. It's `by_hand` if it would
// otherwise have stayed provisional in that second.
pub data Final { cents: Int, at: Seconds, by_hand: Bool = false }

// A late sale took its minute's final total from `before` to `after`.
pub data Correction { sale: Sale, at: Seconds, before: Int, after: Int }

pub type Outcome = on_time | late | duplicate

pub type Ledger {
  pub readonly counted: Map<Int, Sale> = Map(),
  totals: Map<Int, Int> = Map(),
  // Minutes become final in order, so a minute's number is its place in this list.
  pub readonly finals: List<Final> = [],
  pub readonly corrections: List<Correction> = [],
}
  // Each sale counts once, in the minute when it happened.
  claim every id, sale in @counted { sale.id == id }
  claim every minute: Int {
    (@totals.get(minute) else 0) == sold_in(@counted.values(), minute)
  }
  // A final total differs from what was first reported by exactly its listed corrections.
  claim every minute in 0..@finals.size {
    (@totals.get(minute) else 0) == @finals[minute].cents + change_in(@corrections, minute)
  }
  // Only final totals are corrected, and each time by the price of the sale that came late.
  claim every correction in @corrections {
    correction.sale.minute() < @finals.size
      and correction.after - correction.before == correction.sale.cents
  }

spec fn sold_in(sales: [Sale], minute: Int) -> Int {
  sales.sum(sale => if sale.minute() == minute { sale.cents } else { 0 })
}

pub spec fn change_in(corrections: [Correction], minute: Int) -> Int {
  corrections.sum(it => if it.sale.minute() == minute { it.after - it.before } else { 0 })
}

// What was first reported for the first `count` minutes, which have to be final.
pub spec fn Ledger.first_reported(self, count: Int) -> Int { @finals[..count].sum(it => it.cents) }

pub spec fn Ledger.corrected_before(self, minute: Int) -> Int {
  @corrections.sum(it => if it.sale.minute() < minute { it.sale.cents } else { 0 })
}

pub fn Ledger.new() -> Ledger { Ledger {} }

pub fn Ledger.total(self, minute: Int) -> Int { @totals.get(minute) else 0 }

pub fn Ledger.is_final(self, minute: Int) -> Bool { minute < @finals.size }

pub fn Ledger.corrected_cents(self) -> Int {
  claim result == @corrections.sum(it => it.sale.cents)

  @corrections.sum(it => it.after - it.before)
}

pub fn Ledger.record(edit self, sale: Sale, now: Seconds) -> Outcome {
  // A copy changes nothing, any other sale is counted, and no earlier one is forgotten.
  claim (result == :duplicate) == (old @counted).has(sale.id)
  claim if result == :duplicate { identical(self, old self) }
  claim if result != :duplicate {
    @counted.get(sale.id) == sale and @counted.size == old @counted.size + 1
  }

  claim every id, earlier in old @counted { @counted.get(id) == earlier }

  // What has been reported stays on the record, and a late sale adds one correction to it.
  claim @finals == old @finals
  claim (result == :late) == (result != :duplicate and @is_final(sale.minute()))
  claim if result != :late { @corrections == old @corrections }
  claim if result == :late {
    @corrections
      == old @corrections + [
        Correction {
          sale,
          at: now,
          before: old @total(sale.minute()),
          after: @total(sale.minute()),
        },
      ]
  }

  if @counted.has(sale.id) { return :duplicate }

  minute = sale.minute()
  before = @total(minute)
  after = before + sale.cents
  @counted[sale.id] = sale
  @totals[minute] = after
  if minute >= @finals.size { return :on_time }

  @corrections.push(Correction { sale, at: now, before, after })
  :late
}

// Calls the oldest provisional minute final, at the total that it has now.
pub fn Ledger.finalize_next(edit self, now: Seconds, by_hand: Bool = false) {
  claim @finals == old @finals + [Final { cents: @total(old @finals.size), at: now, by_hand }]
  claim identical(self, Ledger { ..old self, finals: @finals })

  @finals.push(Final { cents: @total(@finals.size), at: now, by_hand })
}
