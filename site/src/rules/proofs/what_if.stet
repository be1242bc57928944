// The proof that a second or an arrival keeps each trial's score equal to a real pipeline's.
part of what_if

spec fn Family.has_ticked(self, before: Family, minutes: Int) -> Bool {
  @idle_after == before.idle_after
    and is_second_after(before.watermark, @watermark, Policy { wait: 0, idle_after: @idle_after })
    and @trials.size == before.trials.size
    and every index, trial in @trials {
      (was, due) = (before.trials[index], min((@watermark.time - trial.policy.wait) / 60, minutes))
      trial.policy == was.policy and trial.score.is_caught_up(was.score, due, @watermark.now)
    }
}

spec fn Score.is_caught_up(self, was: Score, due: Int, now: Int) -> Bool {
  @final_minutes == max(was.final_minutes, due)
    and @late_cents == was.late_cents
    and @total_delay == was.total_delay + added_delay(was.final_minutes, @final_minutes, now)
}

// The delay of calling the minutes `from..to` final, all at `now`.
spec fn added_delay(from: Int, to: Int, now: Int) -> Int {
  decreases max(to - from, 0)

  if to <= from { 0 } else { added_delay(from, to - 1, now) + now - 60 * to }
}

spec fn is_second_after(before: Watermark, after: Watermark, policy: Policy) -> Bool {
  after.now == before.now + 1 and after.time == before.next_time(policy) and every store: Store {
    was = before.source(store)
    after.source(store)
      == Source { ..was, is_idle: was.is_idle or after.now - was.heard_at >= policy.idle_after }
  }
}

proof fn tick_keeps_family_right(before: Family, after: Family, history: [Event], minutes: Size) {
  require before.is_right(history, minutes) and after.has_ticked(before, minutes)
  claim after.is_right(history + [:second], minutes)

  prove every index, trial in after.trials {
    trial.is_right(after.watermark, history + [:second], minutes)
  } by {
    tick_keeps_trial_right(
      before.trials[index],
      trial,
      before.watermark,
      after.watermark,
      history,
      minutes,
    )
  }
}

proof fn tick_keeps_trial_right(
  before: Trial,
  after: Trial,
  was: Watermark,
  watermark: Watermark,
  history: [Event],
  minutes: Size,
) {
  require before.is_right(was, history, minutes) and after.policy == before.policy
  require is_second_after(was, watermark, Policy { ..before.policy, wait: 0 })
  require after.score.is_caught_up(
    before.score,
    min((watermark.time - before.policy.wait) / 60, minutes),
    watermark.now,
  )
  claim after.is_right(watermark, history + [:second], minutes)

  if replay(history + [:second], before.policy) is some(next)
      and replay(history, before.policy) is some(real) {
    wait_only_shifts(was, real.watermark, before.policy)

    // The real pipeline's watermark stays one wait behind the shared one.
    prove is_shifted(watermark, next.watermark, before.policy.wait)

    // So the same minutes come due in both, and both date them by the same clock.
    prove after.score.final_minutes == min(next.ledger.finals.size, minutes)
    delay_grows(real.ledger.finals, next.ledger.finals, after.score.final_minutes, watermark.now)
  }
}

proof fn delay_grows(before: [Final], after: [Final], count: Int, now: Int) {
  require after.starts_with(before) and 0 <= count <= after.size
  require every minute in before.size..after.size { after[minute].at == now }
  claim delay_of(after, count)
    == delay_of(before, min(before.size, count)) + added_delay(min(before.size, count), count, now)

  if count > 0 { delay_grows(before, after, count - 1, now) }
}

spec fn Family.has_received(self, before: Family, message: Message, is_copy: Bool) -> Bool {
  @idle_after == before.idle_after
    and has_heard(before.watermark, @watermark, message)
    and @trials.size == before.trials.size
    and every index, trial in @trials { trial.has_received(before.trials[index], message, is_copy) }
}

spec fn Trial.has_received(self, was: Trial, message: Message, is_copy: Bool) -> Bool {
  late_cents = match message {
    :sale(sale) if not is_copy and sale.minute() < was.score.final_minutes => sale.cents
    else => 0
  }

  @policy == was.policy
    and @score.final_minutes == was.score.final_minutes
    and @score.total_delay == was.score.total_delay
    and @score.late_cents == was.score.late_cents + late_cents
}

spec fn has_heard(before: Watermark, after: Watermark, message: Message) -> Bool {
  after.now == before.now and after.time == before.time and every store: Store {
    was = before.source(store)
    heard = Source { latest: max(was.latest, min(message.stamp(), after.now)), heard_at: after.now }
    after.source(store) == if store == message.sender() { heard } else { was }
  }
}

proof fn arrival_keeps_family_right(
  before: Family,
  after: Family,
  message: Message,
  is_copy: Bool,
  history: [Event],
  minutes: Size,
) {
  require if message is :sale(sale) { is_copy == has_arrived(history, sale.id) }
  require before.is_right(history, minutes) and after.has_received(before, message, is_copy)
  claim after.is_right(history + [:arrival(message)], minutes)

  prove every index, trial in after.trials {
    trial.is_right(after.watermark, history + [:arrival(message)], minutes)
  } by {
    prove before.trials[index].is_right(before.watermark, history, minutes)
    prove trial.has_received(before.trials[index], message, is_copy)
  }
}
