import ./sales { Sale }
import ./silence { pass, pipeline_after }

const policy = Policy { wait: 10, idle_after: 600 }

fn hear_from_all(edit pipeline: Pipeline, stamp: Seconds) {
  for store in Store.all { _ = pipeline.receive(:heartbeat(store, stamp)) }
}

test "a minute is final when the watermark reaches its end, and not a second before" {
  var pipeline = pipeline_after(80, policy, silent: Store.all)
  hear_from_all(edit pipeline, 69)
  pass(edit pipeline, 1, policy, silent: Store.all)
  expect pipeline.receive(:sale(Sale { id: 1, store: :mall, at: 59, cents: 400 }))
    == Outcome.on_time

  hear_from_all(edit pipeline, 70)
  pass(edit pipeline, 1, policy, silent: Store.all)
  expect pipeline.ledger.finals == [Final { cents: 400, at: 82 }]
  expect pipeline.receive(:sale(Sale { id: 2, store: :mall, at: 59, cents: 5 })) == Outcome.late
  expect pipeline.receive(:sale(Sale { id: 3, store: :mall, at: 60, cents: 5 })) == Outcome.on_time
}

test "a leap of the watermark makes several minutes final at once" {
  var pipeline = pipeline_after(200, policy, silent: Store.all)
  hear_from_all(edit pipeline, 200)
  pass(edit pipeline, 1, policy, silent: Store.all)
  expect pipeline.ledger.finals.map(first => first.at) == [201, 201, 201]
}

test "a store that's uploading old sales holds the watermark at the newest of them" {
  var pipeline = pipeline_after(300, policy, silent: Store.all)
  uploader = Store.all[each(0..5)]
  for store in Store.all {
    if store != uploader { _ = pipeline.receive(:heartbeat(store, 300)) }
  }

  for (id, at, watermark) in [(1, 69, 59), (2, 30, 59), (3, 130, 120)] {
    expect pipeline.receive(:sale(Sale { id, store: uploader, at, cents: 5 })) == Outcome.on_time
    pass(edit pipeline, 1, policy, silent: Store.all)
    expect pipeline.watermark.time == watermark
  }

  expect pipeline.ledger.finals == [Final { cents: 5, at: 303 }, Final { cents: 5, at: 303 }]
}

test "a call by hand takes the watermark to that minute's end, and later sales are corrections" {
  var pipeline = pipeline_after(200, policy, silent: Store.all)
  hear_from_all(edit pipeline, 200)
  _ = pipeline.receive(:sale(Sale { id: 1, store: :mall, at: 130, cents: 400 }))
  pass(edit pipeline, 1, Policy { ..policy, wait: 120 }, silent: Store.all)
  pipeline.call_final(2)
  expect pipeline.watermark.time == 180
  expect pipeline.ledger.finals == [
    Final { cents: 0, at: 201 },
    Final { cents: 0, at: 201, by_hand: true },
    Final { cents: 400, at: 201, by_hand: true },
  ]

  expect pipeline.receive(:sale(Sale { id: 2, store: :mall, at: 179, cents: 5 })) == Outcome.late
  expect pipeline.receive(:sale(Sale { id: 3, store: :mall, at: 180, cents: 5 })) == Outcome.on_time
  pipeline.call_final(0)
  expect pipeline.watermark.time == 180 and not pipeline.ledger.finals[0].by_hand
}

test "a call by hand does nothing until each store's timestamps reach the minute's end" {
  var pipeline = pipeline_after(125, policy, silent: Store.all)
  behind = Store.all[each(0..5)]
  for store in Store.all {
    _ = pipeline.receive(:heartbeat(store, if store == behind { 119 } else { 125 }))
  }

  pipeline.call_final(1)
  expect pipeline.watermark.time == 0
  _ = pipeline.receive(:heartbeat(behind, 120))
  pipeline.call_final(1)
  expect pipeline.watermark.time == 120
}

test "a call by hand does nothing when every store is idle" {
  var pipeline = pipeline_after(65, policy, silent: Store.all)
  hear_from_all(edit pipeline, 65)
  pass(edit pipeline, 600, policy, silent: Store.all)
  pipeline.call_final(0)
  expect pipeline.watermark.time == 55
}

type Small = Int where 0 <= it <= 11

type Step =
  | deliver(id: Small)
  | beat(Store)
  | pass(tens: Small, wait: Small, idle_after: Small)
  | call(minute: Small)

// There are only twelve sales, so that copies are common. Some arrive before they're stamped.
fn sale_numbered(id: Int) -> Sale {
  Sale { id, store: Store.all[id % Store.all.size], at: id * 20, cents: 1 << id }
}

test "whatever arrives in whatever order, the corrections keep a reader's copy right" (
  steps: List<Step>,
) {
  var pipeline = Pipeline(), delivered = Set<Int>()
  var readers_copy = List<Int>(), corrections_read = 0
  for step in steps {
    match step {
      :deliver(id) => {
        _ = pipeline.receive(:sale(sale_numbered(id)))
        delivered.add(id)
      }
      :beat(store) => _ = pipeline.receive(:heartbeat(store, pipeline.now()))
      :pass(tens, wait, idle_after) => {
        chosen = Policy { wait, idle_after: idle_after * 10 }
        pass(edit pipeline, tens * 10, chosen, silent: Store.all)
      }
      :call(minute) => pipeline.call_final(minute)
    }

    for first in pipeline.ledger.finals[readers_copy.size..] { readers_copy.push(first.cents) }
    for correction in pipeline.ledger.corrections[corrections_read..] {
      expect readers_copy[correction.sale.id / 3] == correction.before
      readers_copy[correction.sale.id / 3] = correction.after
      corrections_read += 1
    }

    for minute, cents in readers_copy {
      expect cents
        == List.filled_by(3, i => 3 * minute + i).filter(id => delivered.has(id)).sum(id => 1 << id)
    }
  }
}
