// A store's unreliable line to the pipeline. It delays, reorders and repeats messages, but never
// loses a sale.
import random { Rng }
import ../rules/sales { Message, Sale, Seconds, Store }

pub const heartbeat_every = 10
pub const shortest_trip = 4
pub const longest_trip = 150
pub const longest_retry = 20

// A retry storm sends again what was sold in this many seconds before it.
pub const resend_window = 120

pub type Percent = Int where 0 <= it <= 100
pub data Conditions { duplicate_percent: Percent = 0, is_jammed: Bool = false }

pub type Connection = online | offline | offline_until(Seconds)

pub data Packet { key id: Int, message: Message, sent_at: Seconds, due_at: Seconds, is_copy: Bool }

pub type Link {
  pub readonly store: Store,
  pub connection: Connection = :online,
  // These are the sales that haven't left the store yet, oldest first.
  pub readonly backlog: List<Sale> = [],
  pub readonly packets: List<Packet> = [],
  recently_sent: List<Sale> = [],
  next_packet_id: Int = 0,
  rng: Rng,
}
  // A line speaks only for its own store.
  claim every packet in @packets { packet.message.sender() == @store }
  claim every sale in @backlog { sale.store == @store }
  claim every sale in @recently_sent { sale.store == @store }

table straggler_chance(store: Store) -> F64 {
  :downtown or :mall => 0.08
  :airport           => 0.12
  :harbor            => 0.18
  :summit            => 0.35
}

pub fn Link.new(store: Store, take rng: Rng) -> Link {
  claim every sale: Sale { not result.may_deliver(sale) }

  Link { store, rng }
}

// The sale is waiting in the store, or is on the wire.
pub spec fn Link.carries(self, sale: Sale) -> Bool {
  @backlog.has(sale) or any packet in @packets { packet.message == :sale(sale) }
}

pub spec fn Link.may_deliver(self, sale: Sale) -> Bool {
  @carries(sale) or @recently_sent.has(sale)
}

// Since it was `earlier`, it hasn't lost a sale, changed one or made one up.
spec fn Link.keeps_sales_of(self, earlier: Link) -> Bool {
  every sale: Sale {
    (@carries(sale) or not earlier.carries(sale))
      and (earlier.may_deliver(sale) or not @may_deliver(sale))
  }
}

pub fn Link.is_online(self) -> Bool { @connection == :online }

// The store is still offline at `now`, and all that left it earlier has arrived.
pub spec fn Link.is_dead_at(self, now: Int) -> Bool {
  @packets.is_empty()
    and (@connection == :offline or (@connection is :offline_until(end) and now < end))
}

// Whether a sale made now would have to wait in the store.
pub fn Link.is_blocked(self) -> Bool { not @is_online() or not @backlog.is_empty() }

pub fn Link.send(edit self, sale: Sale, conditions: Conditions) {
  proved require sale.store == @store
  claim @connection == old @connection and (@connection == :online or @packets == old @packets)
  claim every other: Sale {
    @carries(other) == (other == sale or (old self).carries(other))
  }

  claim every other: Sale {
    if @may_deliver(other) { other == sale or (old self).may_deliver(other) }
  }

  if @is_blocked() {
    @backlog.push(sale)
  } else {
    trip = @draw_trip(conditions)
    @dispatch(sale, sale.at, trip, conditions)
  }
}

// Runs the second `now`, and returns the messages that arrive in it. Those that had left before the
// store went offline still arrive.
pub fn Link.tick(edit self, now: Seconds, conditions: Conditions) -> List<Message> {
  // A sale leaves the line only by arriving, and arrives just as it was sent.
  claim every sale: Sale {
    if (old self).carries(sale) { @carries(sale) or result.has(:sale(sale)) }
  }

  claim every sale: Sale {
    if @may_deliver(sale) or result.has(:sale(sale)) { (old self).may_deliver(sale) }
  }

  // An offline store sends nothing.
  claim if (old self).is_dead_at(now) {
    result.is_empty() and @packets.is_empty() and @connection == old @connection
  }

  // No store vouches for the present while it still holds sales.
  claim every packet in @packets {
    if packet.message is :heartbeat(_, at) and not (old @packets).has(packet) {
      at == now and @backlog.is_empty()
    }
  }

  if @connection is :offline_until(end) and now >= end { @connection = :online }
  if @is_online() { @upload_backlog(now, conditions) }

  // A heartbeat that overtook the backlog would move the watermark past those sales.
  if not @is_blocked() and now % heartbeat_every == 2 * Int(@store) {
    @launch(:heartbeat(@store, now), now, shortest_trip)
  }

  @recently_sent.retain(sale => now - sale.at < resend_window)
  arrived = @packets.filter(packet => packet.due_at <= now).map(packet => packet.message)
  @packets.retain(packet => packet.due_at > now)
  arrived
}

pub fn Link.resend_recent(edit self, now: Seconds) {
  claim @keeps_sales_of(old self)
  claim old @connection == :online or identical(self, old self)

  if not @is_online() { return }
  for sale in copy @recently_sent {
    trip = @rng.between(shortest_trip, longest_retry)
    @launch(:sale(sale), now, trip, is_copy: true)
  }
}

// A backlog is uploaded in order, and a long one in bigger batches.
fn Link.upload_backlog(edit self, now: Seconds, conditions: Conditions) {
  claim @keeps_sales_of(old self)

  for _ in 0..@backlog.size.ceil_div(30) {
    sale = @backlog.remove(0)
    @dispatch(sale, now, shortest_trip, conditions)
  }
}

// Most messages take a few seconds, and the rest straggle in a long tail.
fn Link.draw_trip(edit self, conditions: Conditions) -> Seconds {
  usual = shortest_trip + @rng.below(4)
  (chance, mean) = if conditions.is_jammed { (0.8, 60.0) } else { (straggler_chance(@store), 35.0) }
  if not @rng.chance(chance) { return usual }

  extra = -mean * (1.0 - @rng.float()).ln()
  usual + extra.to_int_clamped(0, longest_trip - usual)
}

fn Link.dispatch(edit self, sale: Sale, now: Seconds, trip: Seconds, conditions: Conditions) {
  proved require sale.store == @store

  @recently_sent.push(sale)
  @launch(:sale(sale), now, trip)

  // Both are always drawn, so that the share of copies has no effect on later trips.
  retry = @rng.between(2, longest_retry)
  if @rng.below(100) < conditions.duplicate_percent {
    @launch(:sale(sale), now, trip + retry, is_copy: true)
  }
}

fn Link.launch(edit self, message: Message, now: Seconds, trip: Seconds, is_copy: Bool = false) {
  proved require message.sender() == @store

  @packets.push(Packet { id: @next_packet_id, message, sent_at: now, due_at: now + trip, is_copy })
  @next_packet_id += 1
}
