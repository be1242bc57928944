// The watermark is the time before which the pipeline believes that every sale has arrived.
import ./sales { Seconds, Store }

// The watermark stays `wait` behind the slowest store, and a store that has been silent for
// `idle_after` is declared idle.
pub data Policy { wait: Seconds, idle_after: Seconds }

// What the pipeline knows of a store. `latest` is the newest timestamp that it has sent, and
// `heard_at` is when any message from it last arrived.
pub data Source { latest: Seconds = 0, heard_at: Seconds = 0, is_idle: Bool = false }

pub type Watermark {
  pub readonly now: Seconds = 0,
  pub readonly time: Seconds = 0,
  sources: List<Source>,
}
  claim @sources.size == Store.all.size
  // It never vouches for the future, even if a store's clock is fast.
  claim @time <= @now
  claim every source in @sources { source.latest <= @now and source.heard_at <= @now }

// Every store holds the watermark from the start, even one that has never been heard.
pub fn Watermark.new() -> Watermark {
  claim result.time == 0 and every store: Store { result.source(store) == Source {} }

  Watermark { sources: List.filled(Store.all.size, Source {}) }
}

pub fn Watermark.source(self, store: Store) -> Source { @sources[Int(store)] }

// Any message ends a store's silence, even an old one or a copy.
pub fn Watermark.hear(edit self, store: Store, stamp: Seconds) {
  claim @time == old @time and @now == old @now
  claim @source(store).heard_at == @now and not @source(store).is_idle
  claim @source(store).latest == max(old @source(store).latest, min(stamp, @now))
  claim every other: Store { other == store or @source(other) == (old self).source(other) }

  latest = max(@source(store).latest, min(stamp, @now))
  @sources[Int(store)] = Source { latest, heard_at: @now }
}

// The store that the watermark is waiting for, or none if they're all idle.
pub fn Watermark.slowest(self) -> Store? {
  claim (result is none) == every store: Store { @source(store).is_idle }
  claim if result is some(slowest) {
    not @source(slowest).is_idle and every store: Store {
      @source(store).is_idle or @source(slowest).latest <= @source(store).latest
    }
  }

  Store.all.filter(store => not @source(store).is_idle).min_by(store => @source(store).latest)
}

// Where the rules put the watermark a second from now. Those who drive it claim that it gets there.
pub spec fn Watermark.next_time(self, policy: Policy) -> Int {
  holders = @sources.filter(it => not it.is_idle and @now + 1 - it.heard_at < policy.idle_after)
  oldest = holders.map(it => it.latest).min() else return @time
  max(@time, oldest - policy.wait)
}

// Lets one second pass.
pub fn Watermark.tick(edit self, policy: Policy) {
  claim @now == old @now + 1 and @time == (old self).next_time(policy)

  // It never moves backward, whatever the policy has been changed to.
  claim @time >= old @time

  // A store is declared idle exactly when its silence reaches the limit.
  claim every store: Store {
    was = (old self).source(store)
    @source(store)
      == Source { ..was, is_idle: was.is_idle or @now - was.heard_at >= policy.idle_after }
  }

  // Until then it holds the watermark.
  claim every store: Store {
    @source(store).is_idle or @time <= max(old @time, @source(store).latest - policy.wait)
  }

  // Nothing else holds it. With every store idle there's no news to go by, so it stays.
  claim if every store: Store { @source(store).is_idle } {
    @time == old @time
  } else {
    any store: Store {
      not @source(store).is_idle and @time >= @source(store).latest - policy.wait
    }
  }

  @now += 1
  for edit source in @sources {
    if @now - source.heard_at >= policy.idle_after { source.is_idle = true }
  }

  if @slowest() is some(store) { @time = max(@time, @source(store).latest - policy.wait) }
}

// Only the wait for stragglers can keep the watermark from `end`: no store holds it earlier, and
// there's news to go by.
pub spec fn Watermark.is_clear_to(self, end: Int) -> Bool {
  (any store: Store { not @source(store).is_idle })
    and every store: Store { @source(store).is_idle or end <= @source(store).latest }
}

// Goes to `end` without the wait. If anything else keeps it from there, it doesn't move at all.
pub fn Watermark.skip_wait(edit self, end: Seconds) {
  claim @time == if (old self).is_clear_to(end) { max(old @time, end) } else { old @time }
  claim identical(self, Watermark { ..old self, time: @time })

  if @slowest() is some(store) and end <= @source(store).latest { @time = max(@time, end) }
}

// Skipping the wait gives no head start. A watermark that was taken to `end` stays there until one
// that wasn't has caught up, and then they move together, whatever the policy is at each second.
pub proof fn skip_gives_no_head_start(
  plain: Watermark,
  called: Watermark,
  end: Int,
  policy: Policy,
) {
  require identical(called, Watermark { ..plain, time: called.time })
  require called.time == max(plain.time, end)
  claim called.next_time(policy) == max(plain.next_time(policy), end)
}

// Both have heard the same news, and `eager` doesn't wait at all.
pub spec fn is_shifted(eager: Watermark, waiting: Watermark, wait: Int) -> Bool {
  waiting.now == eager.now
    and waiting.time == max(eager.time - wait, 0)
    and every store: Store { waiting.source(store) == eager.source(store) }
}

// A wait that never changes only shifts the watermark back.
pub proof fn wait_only_shifts(eager: Watermark, waiting: Watermark, policy: Policy) {
  require is_shifted(eager, waiting, policy.wait)
  claim waiting.next_time(policy)
    == max(eager.next_time(Policy { ..policy, wait: 0 }) - policy.wait, 0)
}
