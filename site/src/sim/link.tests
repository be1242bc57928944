fn new_link(seed: Int = 1) -> Link { Link(:summit, random.new(seed)) }

// Runs some seconds, with a sale in each fifth one up to `last_sale`. A sale's id is its time.
fn run(
  edit link: Link,
  from: Int,
  to: Int,
  last_sale: Int,
  conditions: Conditions = Conditions {},
) -> List<Message> {
  var arrived = List<Message>()
  for now in from..=to {
    if now % 5 == 0 and now <= last_sale {
      link.send(Sale { id: now, store: :summit, at: now, cents: 100 }, conditions)
    }

    arrived.append(link.tick(now, conditions))
  }

  arrived
}

fn sale_ids(messages: [Message]) -> List<Int> {
  messages.filter_map(message => if message is :sale(sale) { some(sale.id) } else { none })
}

test "every sale arrives within the longest trip, even in a jam" (seed: u8, is_jammed: Bool) {
  var link = new_link(seed: seed)
  arrived = run(edit link, 1, 100 + longest_trip, 100, conditions: Conditions { is_jammed })
  expect sale_ids(arrived).sorted() == List.filled_by(20, i => 5 * i + 5)
}

test "stragglers arrive out of order" {
  var link = new_link()
  ids = sale_ids(run(edit link, 1, 500, 300))
  expect ids != ids.sorted()
}

test "with every message duplicated, each sale arrives twice" {
  var link = new_link()
  arrived = run(edit link, 1, 200, 15, conditions: Conditions { duplicate_percent: 100 })
  expect sale_ids(arrived).sorted() == [5, 5, 10, 10, 15, 15]
}

test "an offline store is silent, and then uploads its backlog in order before any heartbeat" {
  var link = new_link()
  link.connection = :offline_until(301)
  expect run(edit link, 1, 300, 300).is_empty() and link.backlog.size == 60

  arrived = run(edit link, 301, 400, 300)
  expect sale_ids(arrived[..60]) == List.filled_by(60, i => 5 * i + 5)
  expect link.is_online() and arrived[60] is :heartbeat(_, _)
}

test "a whole day's backlog arrives complete, with its own timestamps" {
  var link = new_link()
  link.connection = :offline_until(28_801)
  arrived = run(edit link, 1, 29_100, 28_800).filter(message => message is :sale(_))
  expect arrived.map(message => message.stamp()) == List.filled_by(5760, i => 5 * i + 5)
}

test "a retry storm repeats the last two minutes, unless the store is offline" {
  var link = new_link()
  _ = run(edit link, 1, 300, 300)
  link.connection = :offline
  link.resend_recent(300)
  expect not link.packets.any(packet => packet.is_copy)

  link.connection = :online
  link.resend_recent(300)
  copies = link.packets.filter(packet => packet.is_copy).map(packet => packet.message)
  expect sale_ids(copies) == List.filled_by(24, i => 185 + 5 * i)
}
