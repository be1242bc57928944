// What the claims in day.stet mean. None of this runs.
part of day

// Each store has its own line, and the lines have no sales but those that were rung up.
spec fn are_lines_sound(links: [Link], receipts: [Receipt]) -> Bool {
  links.size == Store.all.size
    and (every store: Store { links[Int(store)].store == store })
    and every link in links {
      every sale: Sale {
        if link.may_deliver(sale) { was_rung_up(receipts, sale) }
      }
    }
}

spec fn was_rung_up(receipts: [Receipt], sale: Sale) -> Bool {
  0 <= sale.id < receipts.size and receipts[sale.id].sale == sale
}

// Each sale has its own id, and they're in order of time, so that they can be searched. None is
// from the future, or from after closing time, in a minute that the page would never show.
spec fn are_receipts_in_order(receipts: [Receipt], now: Int, minutes: Int) -> Bool {
  (every id, receipt in receipts { receipt.sale.id == id })
    and (every receipt in receipts { receipt.sale.at <= now and receipt.sale.at < 60 * minutes })
    and every later in 0..receipts.size {
      every earlier in 0..later { receipts[earlier].sale.at <= receipts[later].sale.at }
    }
}

// Once a sale has arrived, it's counted just as it was rung up, and no other sale is.
spec fn are_arrivals_counted(receipts: [Receipt], ledger: Ledger) -> Bool {
  (every id, receipt in receipts { ledger.counted.has(id) == (receipt.fate != :on_the_way) })
    and (every _, sale in ledger.counted { was_rung_up(receipts, sale) })
    and receipts.size - ledger.counted.size == receipts.count(it => it.fate == :on_the_way)
}

// So the receipts, from which the page explains a minute, agree with the books.
spec fn do_totals_agree(receipts: [Receipt], ledger: Ledger) -> Bool {
  every minute: Int {
    ledger.total(minute) == cents_in(receipts, minute, :on_time) + cents_in(receipts, minute, :late)
  }
}

spec fn do_corrections_agree(receipts: [Receipt], ledger: Ledger) -> Bool {
  every minute: Int {
    change_in(ledger.corrections, minute) == cents_in(receipts, minute, :late)
  }
}

spec fn cents_yet_to_arrive(receipts: [Receipt]) -> Int {
  receipts.sum(it => if it.fate == :on_the_way { it.sale.cents } else { 0 })
}

// What the claims on every method say of a day, after anything has been done to `earlier`.
pub spec fn Day.follows(self, earlier: Day) -> Bool {
  @pipeline.follows(earlier.pipeline)
    and @minutes == earlier.minutes
    and continues(@pipeline.history, earlier.pipeline.history)
    and keeps_takings(earlier.receipts, @receipts, earlier.pipeline.watermark.now)
}

spec fn keeps_takings(before: [Receipt], after: [Receipt], until: Int) -> Bool {
  every minute in 0..=until / 60 { taken_before(after, minute) == taken_before(before, minute) }
}

spec fn Day.has_lost_no_sale(self, earlier: Day) -> Bool {
  if is_none_lost(earlier.receipts, earlier.links, []) { is_none_lost(@receipts, @links, []) }
}

// Each sale that hasn't been counted is still on its store's line, or among those `arriving` now.
spec fn is_none_lost(receipts: [Receipt], links: [Link], arriving: [Message]) -> Bool {
  links.size == Store.all.size and every receipt in receipts {
    receipt.fate != :on_the_way
      or links[Int(receipt.sale.store)].carries(receipt.sale)
      or arriving.has(:sale(receipt.sale))
  }
}

// A store that wasn't heard in between has held the watermark, unless it was already idle or its
// silence has reached the limit. A call by hand skips the wait, but never passes its timestamp.
spec fn silent_stores_held(
  before: Watermark,
  after: Watermark,
  policy: Policy,
  due_call_end: Int,
) -> Bool {
  every store: Store {
    (was, source) = (before.source(store), after.source(store))
    if source.heard_at <= before.now
        and not was.is_idle
        and after.now - was.heard_at < policy.idle_after {
      source == was
        and after.time <= max(max(before.time, was.latest - policy.wait), due_call_end)
        and after.time <= max(before.time, was.latest)
    }
  }
}

// A store that wasn't heard in this one second has been declared idle by the policy's limit.
spec fn has_declared_idle(before: Watermark, after: Watermark, policy: Policy) -> Bool {
  every store: Store {
    (was, source) = (before.source(store), after.source(store))
    is_idle = was.is_idle or after.now - was.heard_at >= policy.idle_after
    source.heard_at == after.now or source == Source { ..was, is_idle }
  }
}

// Before closing time, a store that's offline stays so, and isn't heard once its line has emptied.
spec fn Day.kept_offline_stores_silent(self, earlier: Day) -> Bool {
  every store: Store {
    (was, link) = (earlier.links[Int(store)], @links[Int(store)])
    if was.is_dead_at(@pipeline.watermark.now) and @pipeline.watermark.now < 60 * @minutes {
      link.connection == was.connection
        and link.packets.is_empty()
        and @pipeline.watermark.source(store).heard_at
          == earlier.pipeline.watermark.source(store).heard_at
    }
  }
}

// No time has passed, and all that has changed is that some stores were heard.
spec fn has_only_heard(before: Watermark, after: Watermark) -> Bool {
  after.now == before.now and after.time == before.time and every store: Store {
    after.source(store) == before.source(store) or after.source(store).heard_at == after.now
  }
}
