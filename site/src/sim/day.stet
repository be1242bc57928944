// One trading day: the stores, their lines and the pipeline. Unlike the pipeline, a day knows of
// every sale as soon as it's made, so the page can show what's still missing.
import random { Rng }
import ../rules/coverage { Coverage, lacks }
import ../rules/hand_call { can_be_called, obstacle }
import ../rules/ledger { Ledger, Outcome, change_in }
import ../rules/pipeline { Pipeline, continues }
import ../rules/sales { Message, Sale, Seconds, Store }
import ../rules/watermark { Policy, Source, Watermark }
import ../rules/what_if { WhatIf }
import ./link { Conditions, Connection, Link, Percent, longest_retry }
import ./receipts { Receipt, cents_in, taken_before }
import ./settings { idle_limits, usual_policy, waits }
import ./tills

part day/claims, day/hand_call, day/past

pub const trading_minutes = 8 * 60

pub type Day {
  pub readonly minutes: Size,
  pub policy: Policy = usual_policy,
  pub duplicate_percent: Percent = 5,
  pub readonly pipeline: Pipeline,
  pub readonly what_if: WhatIf,
  // A sale's id is its place in this list, which is in order of time.
  pub readonly receipts: List<Receipt> = [],
  pub readonly copies_dropped: Int = 0,
  pub readonly cents_on_the_way: Int = 0,
  // This has an item for each earlier second (day/past.stet).
  past: List<Coverage> = [],
  // This minute is to be called final by hand in the next second (day/hand_call.stet).
  pending_call: Size? = none,
  resending_until: Seconds = 0,
  jammed_until: Seconds = 0,
  links: List<Link>,
  // The customers have their own generator, so nothing that's done to the lines changes the sales.
  customers: Rng,
}
  // These always hold. day/claims.stet and day/past.stet spell them out.
  claim are_lines_sound(@links, @receipts)
  claim are_receipts_in_order(@receipts, @pipeline.watermark.now, @minutes)
  claim are_arrivals_counted(@receipts, @pipeline.ledger)
  claim do_totals_agree(@receipts, @pipeline.ledger)
  claim do_corrections_agree(@receipts, @pipeline.ledger)
  claim @cents_on_the_way == cents_yet_to_arrive(@receipts)
  claim is_fully_recorded(@past, @receipts, @pipeline.watermark.now)
  // The other policies are scored on the very seconds and messages that the pipeline has had.
  claim @what_if.history == @pipeline.history and @what_if.minutes == @minutes
  // Whatever is done to a day, its watermark doesn't move backward, and what was reported stays.
  claim every method { @pipeline.follows(old @pipeline) }
  // Nor is its past changed: events are only added, and no sale goes into a minute that has ended.
  claim every method {
    @minutes == old @minutes
      and continues(@pipeline.history, old @pipeline.history)
      and keeps_takings(old @receipts, @receipts, old @pipeline.watermark.now)
  }
  // No arrival is backdated, and nothing changes what it recalls of a second that it has shown.
  claim every method { keeps_arrivals(old @receipts, @receipts, old @past.size) }
  claim every pub method {
    every then: Pipeline {
      if is_on_record(then, old @pipeline, old @past, old @receipts) {
        is_on_record(then, @pipeline, @past, @receipts)
      }
    }
  }
  // No sale is lost on its way.
  claim every pub method {
    if is_none_lost(old @receipts, old @links, []) { is_none_lost(@receipts, @links, []) }
  }
  // Only the passing of time reaches the pipeline, and only `call_final` asks for a call by hand.
  claim every pub method except [run, run_to_end] { identical(@pipeline, old @pipeline) }
  claim every pub method except [call_final, run, run_to_end] { @pending_call == old @pending_call }

pub fn Day.new(seed: Int, minutes: Size = trading_minutes) -> Day {
  claim result.now() == 0 and result.receipts.is_empty() and result.pending_call is none

  Day {
    minutes,
    pipeline: Pipeline(),
    what_if: WhatIf(waits, idle_limits, minutes),
    links: Store.all.map(store => Link(store, random.stream(seed, 1 + Int(store)))),
    customers: random.stream(seed, 0),
  }
}

// Lets one second pass, in which the pipeline's clock moves and then each store has its turn.
fn Day.tick(edit self) {
  // It moves the watermark as the day's own settings say, or as far as a due call goes.
  claim @now() == old @now() + 1 and @policy == old @policy
  claim @pipeline.watermark.time
    == max((old @pipeline.watermark).next_time(@policy), (old self).due_call_end())
  claim @has_made_due_call(old self)
  claim @kept_offline_stores_silent(old self)
  claim @has_lost_no_sale(old self)
  claim has_declared_idle(old @pipeline.watermark, @pipeline.watermark, @policy)

  // What arrives in it doesn't count for the second that has ended.
  claim @recalls_as_much_as(old self)

  proof arrivals_give_the_totals(self)
  due = @due_call()
  @pending_call = none
  @past.push(Coverage.of(@pipeline))

  // The ordinary second goes first, so that a call is left only the minutes that it makes early.
  @pipeline.tick(@policy)
  if due is some(minute) { @pipeline.call_final(minute) }
  @what_if.tick()
  conditions = Conditions { duplicate_percent: @duplicate_percent, is_jammed: @is_jammed() }
  for store in Store.all { @run_store(store, conditions) }
}

fn Day.run_store(edit self, store: Store, conditions: Conditions) {
  claim has_only_heard(old @pipeline.watermark, @pipeline.watermark) and @policy == old @policy
  claim @pending_call == old @pending_call
  claim @kept_offline_stores_silent(old self)
  claim @has_lost_no_sale(old self)

  if @is_open() { @trade(store, conditions) } else { @links[Int(store)].connection = :online }
  @run_line(store, conditions)
}

fn Day.trade(edit self, store: Store, conditions: Conditions) {
  proved require @is_open()

  // A sale is stamped with the time when it happened.
  claim every receipt in @receipts[old @receipts.size..] { receipt.sale.at == @now() }

  cents = tills.ring_up(store, @now(), edit @customers) else return
  sale = Sale { id: @receipts.size, store, at: @now(), cents }
  @receipts.push(Receipt { sale, was_held: @link(store).is_blocked() })
  @cents_on_the_way += cents
  @links[Int(store)].send(sale, conditions)
}

// Runs a store's line for this second, and delivers what arrives.
fn Day.run_line(edit self, store: Store, conditions: Conditions) {
  claim has_only_heard(old @pipeline.watermark, @pipeline.watermark) and @policy == old @policy
  claim @pending_call == old @pending_call
  claim @kept_offline_stores_silent(old self)
  claim @has_lost_no_sale(old self)

  arrived = @links[Int(store)].tick(@now(), conditions)
  for index, message in arrived {
    invariant if is_none_lost(old @receipts, old @links, []) {
      is_none_lost(@receipts, @links, arrived[index..])
    }

    @deliver(message)
  }
}

fn Day.deliver(edit self, message: Message) {
  proved require if message is :sale(sale) { was_rung_up(@receipts, sale) }
  claim identical(@links, old @links) and @receipts.size == old @receipts.size
  claim every id, receipt in @receipts {
    if receipt.fate == :on_the_way {
      receipt == (old @receipts)[id] and message != :sale(receipt.sale)
    }
  }

  received = @pipeline.receive(message)
  @what_if.receive(message, received == Outcome.duplicate)
  outcome = received else return
  :sale(sale) = message else return
  if outcome == :duplicate {
    @receipts[sale.id].copies_dropped += 1
    @copies_dropped += 1
  } else {
    @receipts[sale.id].fate = if outcome == :late { :late } else { :on_time }
    @receipts[sale.id].arrived_at = @pipeline.now()
    @cents_on_the_way -= sale.cents
  }
}

pub fn Day.run(edit self, seconds: Int) {
  claim @is_over() or @now() == old @now() + max(seconds, 0)
  claim @policy == old @policy and @follows(old self)
  claim silent_stores_held(
    old @pipeline.watermark,
    @pipeline.watermark,
    @policy,
    (old self).due_call_end(),
  )
  claim @has_made_due_call(old self)
  claim @kept_offline_stores_silent(old self)

  for _ in 0..seconds {
    if @is_over() { return }
    @tick()
  }
}

pub fn Day.run_to_end(edit self) {
  claim @is_over() and @policy == old @policy
  claim @has_made_due_call(old self)

  while not @is_over() { @tick() }
}

// The day is over once its last minute is final, its last sale is in, and each store has been heard
// up to the end of the final minutes.
pub fn Day.is_over(self) -> Bool {
  claim result
    == (@pipeline.watermark.time >= 60 * @minutes
      and @receipts.all(it => it.fate != :on_the_way)
      and every store: Store {
        not lacks(@pipeline, @pipeline.ledger.finals.size - 1, store)
      })

  // Then each minute's total is what the tills took in it.
  claim if result {
    every minute: Int {
      @pipeline.ledger.total(minute)
        == @receipts.sum(it => if it.sale.minute() == minute { it.sale.cents } else { 0 })
    }
  }

  // Nor is anyone left to expect more, since no final minute lacks a store.
  claim if result {
    every minute: Int {
      every store: Store { not lacks(@pipeline, minute, store) }
    }
  }

  final_minutes = @pipeline.ledger.finals.size
  final_minutes >= @minutes
    and @sales_on_the_way() == 0
    and Store.all.all(store => @pipeline.watermark.source(store).latest >= 60 * final_minutes)
}

pub fn Day.now(self) -> Seconds { @pipeline.now() }

pub fn Day.link(self, store: Store) -> read Link { @links[Int(store)] }

pub fn Day.minutes_begun(self) -> Size { min(@now() / 60 + 1, @minutes) }

pub fn Day.is_open(self) -> Bool { @now() < 60 * @minutes }

pub fn Day.is_resending(self) -> Bool { @now() < @resending_until }

pub fn Day.is_jammed(self) -> Bool { @now() < @jammed_until }

pub fn Day.sales_on_the_way(self) -> Int { @receipts.size - @pipeline.ledger.counted.size }

// The sales made from the second `from` up to, but not in, the second `to`.
pub fn Day.receipts_between(self, from: Int, to: Int) -> [Receipt] {
  claim result == @receipts.filter(it => from <= it.sale.at < to)

  first = @receipts.partition_point(receipt => receipt.sale.at < from)
  end = @receipts.partition_point(receipt => receipt.sale.at < to)
  found = @receipts[first..end]
  prove @receipts[..first].filter(it => from <= it.sale.at < to) == []
  prove @receipts[end..].filter(it => from <= it.sale.at < to) == []
  prove found.filter(it => from <= it.sale.at < to) == found
  found
}

// After closing time the stores stay connected, so that the day can end.
pub fn Day.set_connection(edit self, store: Store, connection: Connection) {
  if @is_open() { @links[Int(store)].connection = connection }
}

pub fn Day.resend_recent(edit self) {
  now = @now()
  @resending_until = now + longest_retry
  for edit link in @links { link.resend_recent(now) }
}

pub fn Day.jam(edit self, seconds: Seconds) { @jammed_until = @now() + seconds }
