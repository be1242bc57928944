// Scores every policy on the very messages that the pipeline gets, as if it had been used all day.
//
// A wait that never changes only shifts the watermark back. So one watermark that doesn't wait at
// all can stand in for every policy with the same idle limit.
import ./ledger { Final, Ledger }
import ./pipeline { Event, has_arrived }
import ./replay { replay }
import ./sales { Message, Seconds, Store }
import ./watermark { Policy, Source, Watermark, is_shifted, wait_only_shifts }

part proofs/what_if

// `total_delay` adds up how long after its end each minute was called final, and `late_cents` is
// what arrived after that.
pub data Score { final_minutes: Int = 0, total_delay: Int = 0, late_cents: Int = 0 }

// What a score means, in terms of a real ledger.
pub spec fn Score.describes(self, ledger: Ledger, minutes: Int) -> Bool {
  @final_minutes == min(ledger.finals.size, minutes)
    and @total_delay == delay_of(ledger.finals, @final_minutes)
    and @late_cents == ledger.corrected_before(minutes)
}

// Adds up how long after its end each of the first `count` minutes was called final.
spec fn delay_of(finals: [Final], count: Int) -> Int {
  if count <= 0 or count > finals.size { return 0 }
  delay_of(finals, count - 1) + finals[count - 1].at - 60 * count
}

// Only a day's own `minutes` are scored. The clock runs on after closing time until the last sale
// is in, and the empty minutes that go final meanwhile would flatter the mean.
pub fn Score.of(ledger: Ledger, minutes: Size) -> Score {
  claim result.describes(ledger, minutes)

  late_cents =
    ledger.corrections.sum(it => if it.sale.minute() < minutes { it.sale.cents } else { 0 })
  var score = Score { late_cents }
  for first in ledger.finals[..min(ledger.finals.size, minutes)] { score.finalize_next(first.at) }
  score
}

fn Score.finalize_next(edit self, now: Seconds) {
  @final_minutes += 1
  @total_delay += now - 60 * @final_minutes
}

fn Score.finalize_until(edit self, due: Int, now: Seconds) {
  claim @is_caught_up(old self, due, now)

  while @final_minutes < due { @finalize_next(now) }
}

// A setting mustn't look fast for holding minutes back. So one that's still provisional counts as
// if it went final now, once it has waited long enough to raise the mean.
pub fn Score.mean_delay_at(self, now: Seconds, minutes: Size) -> F64 {
  var score = copy self, mean = @mean_delay()
  for _ in @final_minutes..min(now / 60, minutes) {
    score.finalize_next(now)
    mean = max(mean, score.mean_delay())
  }

  mean
}

fn Score.mean_delay(self) -> F64 {
  if @final_minutes == 0 { 0.0 } else { F64(@total_delay) / F64(@final_minutes) }
}

pub data Trial { policy: Policy, score: Score = Score {} }

// The trials that share an idle limit.
pub data Family { key idle_after: Seconds, watermark: Watermark, trials: List<Trial> }

pub type WhatIf {
  pub readonly minutes: Size,
  pub readonly families: List<Family>,
  pub readonly history: ProofOnly<List<Event>> = proof_only([]),
}
  claim every family in @families { family.is_right(@history, @minutes) }

// Each trial has the score of a real pipeline that used its policy for all of this history.
spec fn Family.is_right(self, history: [Event], minutes: Int) -> Bool {
  every trial in @trials {
    trial.policy.idle_after == @idle_after and trial.is_right(@watermark, history, minutes)
  }
}

spec fn Trial.is_right(self, watermark: Watermark, history: [Event], minutes: Int) -> Bool {
  real = replay(history, @policy) else return true
  @score.describes(real.ledger, minutes) and is_shifted(watermark, real.watermark, @policy.wait)
}

pub fn WhatIf.new(waits: [Int], idle_limits: [Int], minutes: Size) -> WhatIf {
  claim result.history.is_empty() and result.minutes == minutes

  families = idle_limits.map(idle_after => {
    trials = waits.map(wait => Trial { policy: Policy { wait, idle_after } })
    Family { idle_after, watermark: Watermark(), trials }
  })

  WhatIf { minutes, families }
}

// Whether a sale is a copy doesn't depend on the policy, so the real pipeline's answer serves for
// all.
pub fn WhatIf.receive(edit self, message: Message, is_copy: Bool) {
  proved require if message is :sale(sale) { is_copy == has_arrived(@history, sale.id) }
  claim @history == old @history + [:arrival(message)] and @minutes == old @minutes

  for edit family in @families {
    spec before = family
    family.receive(message, is_copy)
    proof arrival_keeps_family_right(before, family, message, is_copy, @history, @minutes)
  }

  @history = proof_only(@history + [:arrival(message)])
}

fn Family.receive(edit self, message: Message, is_copy: Bool) {
  claim @has_received(old self, message, is_copy)

  @watermark.hear(message.sender(), message.stamp())
  if message is :sale(sale) and not is_copy {
    for edit trial in @trials {
      if sale.minute() < trial.score.final_minutes { trial.score.late_cents += sale.cents }
    }
  }
}

pub fn WhatIf.tick(edit self) {
  claim @history == old @history + [:second] and @minutes == old @minutes

  for edit family in @families {
    spec before = family
    family.tick(@minutes)
    proof tick_keeps_family_right(before, family, @history, @minutes)
  }

  @history = proof_only(@history + [:second])
}

fn Family.tick(edit self, minutes: Size) {
  claim @has_ticked(old self, minutes)

  @watermark.tick(Policy { wait: 0, idle_after: @idle_after })
  (now, time) = (@watermark.now, @watermark.time)
  for edit trial in @trials {
    trial.score.finalize_until(min((time - trial.policy.wait) / 60, minutes), now)
  }
}
