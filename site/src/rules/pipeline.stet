// The pipeline joins the watermark to the ledger. Other files can change it only by giving it a
// message, letting a second pass or calling a minute final, so the claims here cover all that the
// page can do to it.
import ./ledger { Correction, Final, Ledger, Outcome }
import ./sales { Message, Sale, Seconds, Store }
import ./watermark { Policy, Source, Watermark }

pub type Event = second | arrival(Message)

pub type Pipeline {
  pub readonly watermark: Watermark,
  pub readonly ledger: Ledger,
  // Its seconds and messages, in order. Only proofs have this, so it costs the page nothing.
  pub readonly history: ProofOnly<List<Event>> = proof_only([]),
}
  // The sales that are counted are just those that have arrived.
  claim every id: Int { @ledger.counted.has(id) == has_arrived(@history, id) }
  claim @ledger.counted.values() == first_arrivals(@history)
  // The clock counts the seconds that have passed.
  claim @watermark.now == @history.count(event => event == :second)
  // A minute is final exactly when the watermark has reached its end.
  claim @ledger.finals.size == @watermark.time / 60
  claim every method { @follows(old self) }

pub spec fn has_arrived(history: [Event], id: Int) -> Bool {
  history.any(event => event is :arrival(:sale(sale)) and sale.id == id)
}

pub spec fn continues(history: [Event], earlier: [Event]) -> Bool {
  earlier.size <= history.size and history[..earlier.size] == earlier
}

// The sales that have arrived, without their copies. No policy has a say in this.
spec fn first_arrivals(history: [Event]) -> [Sale] {
  last = history.last() else return []
  earlier = history[..history.size - 1]
  if last is :arrival(:sale(sale)) and not has_arrived(earlier, sale.id) {
    first_arrivals(earlier) + [sale]
  } else {
    first_arrivals(earlier)
  }
}

// Nothing that `earlier` told anyone has been taken back: neither the clock nor the watermark is
// behind it, and its counted sales, first reports and corrections are all there, unchanged.
pub spec fn Pipeline.follows(self, earlier: Pipeline) -> Bool {
  @watermark.now >= earlier.watermark.now
    and @watermark.time >= earlier.watermark.time
    and @ledger.finals.starts_with(earlier.ledger.finals)
    and @ledger.corrections.starts_with(earlier.ledger.corrections)
    and every id, sale in earlier.ledger.counted { @ledger.counted.get(id) == sale }
}

pub fn Pipeline.new() -> Pipeline {
  claim result.now() == 0 and result.ledger.counted.is_empty() and result.history.is_empty()
  claim every store: Store { result.watermark.source(store) == Source {} }

  Pipeline { watermark: Watermark(), ledger: Ledger() }
}

pub fn Pipeline.now(self) -> Seconds { @watermark.now }

// Returns what became of the sale, or none for a heartbeat.
pub fn Pipeline.receive(edit self, message: Message) -> Outcome? {
  claim @watermark.time == old @watermark.time and @ledger.finals == old @ledger.finals
  claim @now() == old @now() and @history == old @history + [:arrival(message)]

  // A message vouches for its own store, and only up to its timestamp. So a store that's uploading
  // old sales still holds the watermark, though it's no longer silent.
  claim every store: Store {
    (was, source) = ((old @watermark).source(store), @watermark.source(store))
    if store == message.sender() {
      source.latest == max(was.latest, min(message.stamp(), @now())) and source.heard_at == @now()
    } else {
      source == was
    }
  }

  // A message wakes its sender, and makes nobody idle.
  claim every store: Store {
    @watermark.source(store).is_idle
      == (store != message.sender() and (old @watermark).source(store).is_idle)
  }

  // No sale is turned away, however late it is, and none is forgotten or made up.
  claim if message is :sale(sale) { @ledger.counted.has(sale.id) }
  claim every id, sale in old @ledger.counted { @ledger.counted.get(id) == sale }
  claim every id, sale in @ledger.counted {
    (old @ledger.counted).has(id) or message == :sale(sale)
  }

  // The result says what really became of it.
  claim match message {
    :heartbeat(_, _) => result is none
    :sale(sale) if (old @ledger.counted).has(sale.id) => result == Outcome.duplicate
    :sale(sale) if 60 * (sale.minute() + 1) <= @watermark.time => result == Outcome.late
    :sale(_) => result == Outcome.on_time
  }

  claim @ledger.corrections.size
    == old @ledger.corrections.size + (if result == Outcome.late { 1 } else { 0 })

  // A correction that has been listed stays as it is.
  claim every index, listed in old @ledger.corrections { @ledger.corrections.get(index) == listed }

  // Whoever has read a final total never sees it change without a new correction that says how.
  claim every minute in 0..@ledger.finals.size {
    (before, after) = ((old @ledger).total(minute), @ledger.total(minute))
    if before != after {
      message is :sale(sale)
        and sale.minute() == minute
        and @ledger.corrections
          == old @ledger.corrections + [Correction { sale, at: @now(), before, after }]
    }
  }

  @history = proof_only(@history + [:arrival(message)])
  @watermark.hear(message.sender(), message.stamp())
  :sale(sale) = message else return none
  @ledger.record(sale, @watermark.now)
}

// Lets one second pass, and calls final each minute that the watermark has left behind.
pub fn Pipeline.tick(edit self, policy: Policy) {
  claim @now() == old @now() + 1 and @now() == @watermark.now
  claim @history == old @history + [:second]
  claim @watermark.time >= old @watermark.time
  claim every store: Store {
    source = @watermark.source(store)
    source.is_idle or @watermark.time <= max(old @watermark.time, source.latest - policy.wait)
  }

  // Nothing else holds it, and it stays put if every store is idle.
  claim @watermark.time == (old @watermark).next_time(policy)

  // Time can make a store idle, and changes nothing else that's known of it.
  claim every store: Store {
    was = (old @watermark).source(store)
    @watermark.source(store)
      == Source { ..was, is_idle: was.is_idle or @now() - was.heard_at >= policy.idle_after }
  }

  // No minute is called final while it's still going on.
  claim 60 * @ledger.finals.size <= @now()

  // A minute that becomes final is reported at the total that it has, and at the clock's time.
  claim every minute in old @ledger.finals.size..@ledger.finals.size {
    @ledger.finals[minute] == Final { cents: @ledger.total(minute), at: @now() }
  }

  // Time alone changes no total, and nothing that has been reported.
  claim every minute: Int { @ledger.total(minute) == (old @ledger).total(minute) }
  claim @ledger.counted == old @ledger.counted and @ledger.corrections == old @ledger.corrections
  claim every minute, first in old @ledger.finals { @ledger.finals.get(minute) == first }

  @history = proof_only(@history + [:second])
  @watermark.tick(policy)
  while @ledger.finals.size < @watermark.time / 60 {
    invariant every minute in old @ledger.finals.size..@ledger.finals.size {
      @ledger.finals[minute] == Final { cents: @ledger.total(minute), at: @watermark.now }
    }

    @ledger.finalize_next(@watermark.now)
  }
}

// Calls a minute final by hand, along with any before it, if only the wait keeps it provisional.
pub fn Pipeline.call_final(edit self, minute: Size) {
  spec end = 60 * (minute + 1)
  claim @watermark.time
    == if (old @watermark).is_clear_to(end) {
      max(old @watermark.time, end)
    } else {
      old @watermark.time
    }

  // It overrides no store, and calls neither a later minute nor one that's still going on.
  claim every store: Store {
    source = @watermark.source(store)
    source.is_idle or @watermark.time <= max(old @watermark.time, source.latest)
  }

  claim @ledger.finals.size <= max(old @ledger.finals.size, minute + 1)
  claim 60 * @ledger.finals.size <= @now()

  claim every called in old @ledger.finals.size..@ledger.finals.size {
    @ledger.finals[called] == Final { cents: @ledger.total(called), at: @now(), by_hand: true }
  }

  // It changes no total, and nothing else that's known.
  claim every any_minute: Int { @ledger.total(any_minute) == (old @ledger).total(any_minute) }
  claim @ledger.counted == old @ledger.counted and @ledger.corrections == old @ledger.corrections
  claim @now() == old @now() and @history == old @history
  claim every store: Store { @watermark.source(store) == (old @watermark).source(store) }

  @watermark.skip_wait(60 * (minute + 1))
  while @ledger.finals.size < @watermark.time / 60 {
    invariant every called in old @ledger.finals.size..@ledger.finals.size {
      @ledger.finals[called]
        == Final { cents: @ledger.total(called), at: @watermark.now, by_hand: true }
    }

    @ledger.finalize_next(@watermark.now, by_hand: true)
  }
}
