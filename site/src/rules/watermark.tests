const policy = Policy { wait: 10, idle_after: 60 }

// Lets time pass, while every store that isn't silent reports the time each second.
fn run(edit watermark: Watermark, seconds: Int, silent: [Store] = [], rules: Policy = policy) {
  for _ in 0..seconds {
    watermark.tick(rules)
    for store in Store.all {
      if not silent.has(store) { watermark.hear(store, watermark.now) }
    }
  }
}

fn after_100_seconds() -> Watermark {
  var watermark = Watermark()
  run(edit watermark, 100)
  watermark
}

test "it trails the last news by the wait" { expect after_100_seconds().time == 99 - 10 }

test "a silent store holds it until the very second when it's declared idle" {
  var watermark = after_100_seconds()
  run(edit watermark, 59, silent: [:harbor])
  expect watermark.time == 90 and watermark.slowest() == Store.harbor
  expect not watermark.source(:harbor).is_idle

  run(edit watermark, 1, silent: [:harbor])
  expect watermark.source(:harbor).is_idle and watermark.time == 149
}

test "a store that has never been heard holds it too" {
  var watermark = Watermark()
  run(edit watermark, 59, silent: [:summit])
  expect watermark.time == 0
}

test "an idle store that returns with old sales holds it again, and doesn't pull it back" {
  var watermark = after_100_seconds()
  run(edit watermark, 100, silent: [:harbor])
  expect watermark.time == 189
  watermark.hear(:harbor, 105)
  run(edit watermark, 20, silent: [:harbor])
  expect watermark.time == 189 and watermark.slowest() == Store.harbor
}

test "a longer wait stops it for a while, and doesn't pull it back" {
  var watermark = after_100_seconds()
  longer = Policy { ..policy, wait: 50 }
  run(edit watermark, 40, rules: longer)
  expect watermark.time == 89
  run(edit watermark, 1, rules: longer)
  expect watermark.time == 90
}

test "it stays where it is when every store is idle" {
  var watermark = after_100_seconds()
  run(edit watermark, 500, silent: Store.all)
  expect watermark.time == 90 and watermark.slowest() is none
}

test "a timestamp far in the future counts as now" {
  var watermark = after_100_seconds()
  for store in Store.all { watermark.hear(store, 1_000_000) }
  run(edit watermark, 30, silent: Store.all)
  expect watermark.time == 90
}
