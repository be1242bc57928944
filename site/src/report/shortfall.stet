// How far a setting's final totals fell short of the tills when it first reported them. This takes
// sales that haven't arrived, so it's worked out here, where no pipeline can see it.
import ../rules/what_if { Score }
import ../sim/day { Day }

// What the tills took in some minutes, and how much of that is still in a store or on a line.
pub data Takings { cents: Int = 0, to_come_cents: Int = 0 }

fn takings_by_minute(day: Day) -> List<Takings> {
  var by_minute = List.filled(day.minutes, Takings {})
  for receipt in day.receipts {
    edit takings = by_minute[receipt.sale.minute()]
    takings.cents += receipt.sale.cents
    if receipt.fate == :on_the_way { takings.to_come_cents += receipt.sale.cents }
  }

  by_minute
}

// The item at `count` has the takings of the day's first `count` minutes, so that one pass over the
// sales serves every setting.
pub fn running_takings(day: Day) -> List<Takings> {
  var so_far = Takings {}, running: List<Takings> = [so_far]
  for takings in takings_by_minute(day) {
    so_far.cents += takings.cents
    so_far.to_come_cents += takings.to_come_cents
    running.push(so_far)
  }

  running
}

// Both are of just the minutes that the setting has called final.
pub data Shortfall { takings: Takings, corrected_cents: Int }

pub fn Shortfall.of(score: Score, running: [Takings]) -> Shortfall {
  Shortfall { takings: running[score.final_minutes], corrected_cents: score.late_cents }
}

pub fn Shortfall.cents(self) -> Int { @corrected_cents + @takings.to_come_cents }

pub fn Shortfall.percent(self) -> F64 {
  if @takings.cents == 0 { 0.0 } else { 100.0 * F64(@cents()) / F64(@takings.cents) }
}
