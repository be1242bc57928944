// Scores every policy on the very messages that the pipeline gets, as if it had been used all day.
//
// A wait that never changes only shifts the watermark back. So one watermark that doesn't wait at
// all can stand in for every policy with the same idle limit.
import ./ledger { Ledger }
import ./sales { Message, Sale, Seconds }
import ./watermark { Policy, Watermark }

// `total_delay` adds up how long after its end each minute was called final, and `late_cents` is
// what arrived after that.
pub data Score { final_minutes: Int = 0, total_delay: Int = 0, late_cents: Int = 0 }

// Only a day's own `minutes` are scored. The clock runs on after closing time until the last sale
// is in, and the empty minutes that go final meanwhile would flatter the mean.
pub fn Score.of(ledger: Ledger, minutes: Size) -> Score {
  late_cents =
    ledger.corrections.sum(it => if it.sale.minute() < minutes { it.sale.cents } else { 0 })
  var score = Score { late_cents }
  for first in ledger.finals[..min(ledger.finals.size, minutes)] { score.finalize_next(first.at) }
  score
}

fn Score.finalize_next(edit self, now: Seconds) {
  @final_minutes += 1
  @total_delay += now - 60 * @final_minutes
}

pub fn Score.mean_delay(self) -> F64 {
  if @final_minutes == 0 { 0.0 } else { F64(@total_delay) / F64(@final_minutes) }
}

// The share of all the revenue that has arrived that came as corrections.
pub fn Score.error_percent(self, counted_cents: Int) -> F64 {
  if counted_cents == 0 { 0.0 } else { 100.0 * F64(@late_cents) / F64(counted_cents) }
}

pub data Trial { policy: Policy, score: Score = Score {} }

// The trials that share an idle limit.
pub data Family { key idle_after: Seconds, watermark: Watermark, trials: List<Trial> }

pub type WhatIf {
  pub readonly minutes: Size,
  pub readonly families: List<Family>,
  pub readonly counted_cents: Int = 0,
}

pub fn WhatIf.new(waits: [Int], idle_limits: [Int], minutes: Size) -> WhatIf {
  families = idle_limits.map(idle_after => {
    trials = waits.map(wait => Trial { policy: Policy { wait, idle_after } })
    Family { idle_after, watermark: Watermark(), trials }
  })

  WhatIf { minutes, families }
}

pub fn WhatIf.hear(edit self, message: Message) {
  for edit family in @families { family.watermark.hear(message.sender(), message.stamp()) }
}

// Counts a sale that has just arrived for the first time.
pub fn WhatIf.count(edit self, sale: Sale) {
  @counted_cents += sale.cents
  for edit family in @families {
    for edit trial in family.trials {
      if sale.minute() < trial.score.final_minutes { trial.score.late_cents += sale.cents }
    }
  }
}

pub fn WhatIf.tick(edit self) {
  for edit family in @families {
    family.watermark.tick(Policy { wait: 0, idle_after: family.idle_after })
    (now, time) = (family.watermark.now, family.watermark.time)
    for edit trial in family.trials {
      due = min((time - trial.policy.wait) / 60, @minutes)
      while trial.score.final_minutes < due { trial.score.finalize_next(now) }
    }
  }
}
