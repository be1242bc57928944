// How far a setting's final totals fell short of the tills when it first reported them. This takes
// sales that haven't arrived, so it's worked out here, where no pipeline can see it.
import ../rules/ledger { change_in }
import ../rules/pipeline { Pipeline }
import ../rules/what_if { Score }
import ../sim/day { Day }
import ../sim/receipts { Receipt, cents_in, taken_before }

// What the tills took in some minutes, and how much of that is still in a store or on a line.
pub data Takings { cents: Int = 0, to_come_cents: Int = 0 }

// These are the takings of the first `count` minutes.
pub spec fn Takings.describes(self, receipts: [Receipt], count: Int) -> Bool {
  @cents == taken_before(receipts, count) and @to_come_cents == to_come_before(receipts, count)
}

spec fn to_come_before(receipts: [Receipt], minute: Int) -> Int {
  receipts.sum(it => if it.fate == :on_the_way and it.sale.minute() < minute {
    it.sale.cents
  } else {
    0
  })
}

spec fn Takings.describes_minute(self, receipts: [Receipt], minute: Int) -> Bool {
  @cents == receipts.sum(it => if it.sale.minute() == minute { it.sale.cents } else { 0 })
    and @to_come_cents == cents_in(receipts, minute, :on_the_way)
}

fn takings_by_minute(day: Day) -> List<Takings> {
  claim result.size == day.minutes
  claim every minute, takings in result { takings.describes_minute(day.receipts, minute) }

  var by_minute = List.filled(day.minutes, Takings {})
  for index, receipt in day.receipts {
    invariant every minute, so_far in by_minute {
      so_far.describes_minute(day.receipts[..index], minute)
    }

    edit takings = by_minute[receipt.sale.minute()]
    takings.cents += receipt.sale.cents
    if receipt.fate == :on_the_way { takings.to_come_cents += receipt.sale.cents }
  }

  by_minute
}

// The item at `count` has the takings of the day's first `count` minutes, so that one pass over the
// sales serves every setting.
pub fn running_takings(day: Day) -> List<Takings> {
  claim result.size == day.minutes + 1
  claim every count, takings in result { takings.describes(day.receipts, count) }

  var so_far = Takings {}, running: List<Takings> = [so_far]
  for minute, takings in takings_by_minute(day) {
    invariant so_far.describes(day.receipts, minute)

    so_far.cents += takings.cents
    so_far.to_come_cents += takings.to_come_cents
    running.push(so_far)
  }

  running
}

// Both are of just the minutes that the setting has called final.
pub data Shortfall { takings: Takings, corrected_cents: Int }

// What a shortfall means, in terms of a real pipeline and the day's tills.
pub spec fn Shortfall.describes(self, real: Pipeline, day: Day) -> Bool {
  count = min(real.ledger.finals.size, day.minutes)
  @takings.describes(day.receipts, count)
    and real.ledger.first_reported(count) + @cents() == @takings.cents
}

pub fn Shortfall.of(score: Score, running: [Takings]) -> Shortfall {
  Shortfall { takings: running[score.final_minutes], corrected_cents: score.late_cents }
}

pub fn Shortfall.cents(self) -> Int { @corrected_cents + @takings.to_come_cents }

pub fn Shortfall.percent(self) -> F64 {
  if @takings.cents == 0 { 0.0 } else { 100.0 * F64(@cents()) / F64(@takings.cents) }
}

// This holds of any pipeline that has had the day's messages, whatever its policy has been.
pub proof fn every_cent_is_accounted_for(real: Pipeline, day: Day, count: Int) {
  require real.history == day.pipeline.history and 0 <= count <= real.ledger.finals.size
  claim real.ledger.first_reported(count) + real.ledger.corrected_before(count)
    == taken_before(day.receipts, count) - to_come_before(day.receipts, count)

  if count > 0 {
    last = count - 1
    every_cent_is_accounted_for(real, day, last)
    prove real.ledger.total(last) == day.pipeline.ledger.total(last)
    prove real.ledger.first_reported(count)
      == real.ledger.first_reported(last) + real.ledger.finals[last].cents
    prove real.ledger.corrected_before(count)
      == real.ledger.corrected_before(last) + change_in(real.ledger.corrections, last)
    prove to_come_before(day.receipts, count)
      == to_come_before(day.receipts, last) + cents_in(day.receipts, last, :on_the_way)
    prove taken_before(day.receipts, count)
      == taken_before(day.receipts, last)
        + cents_in(day.receipts, last, :on_the_way)
        + cents_in(day.receipts, last, :on_time)
        + cents_in(day.receipts, last, :late)
  }
}
