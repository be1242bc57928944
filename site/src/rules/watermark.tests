import ./silence { pass, pipeline_after }

const policy = Policy { wait: 10, idle_after: 60 }

test "it trails the last news by the wait" {
  expect pipeline_after(100, policy).watermark.time == 99 - 10
}

test "a silent store holds it until the very second when it's declared idle" {
  var pipeline = pipeline_after(100, policy)
  pass(edit pipeline, 59, policy, silent: [:harbor])
  expect pipeline.watermark.time == 90 and pipeline.watermark.slowest() == Store.harbor
  expect not pipeline.watermark.source(:harbor).is_idle

  pass(edit pipeline, 1, policy, silent: [:harbor])
  expect pipeline.watermark.source(:harbor).is_idle and pipeline.watermark.time == 149
}

test "a store that has never been heard holds it too" {
  pipeline = pipeline_after(59, policy, silent: [:summit])
  expect pipeline.watermark.time == 0
}

test "an idle store that returns with old sales holds it again, and doesn't pull it back" {
  var pipeline = pipeline_after(100, policy)
  pass(edit pipeline, 100, policy, silent: [:harbor])
  expect pipeline.watermark.time == 189
  _ = pipeline.receive(:heartbeat(:harbor, 105))
  pass(edit pipeline, 20, policy, silent: [:harbor])
  expect pipeline.watermark.time == 189 and pipeline.watermark.slowest() == Store.harbor
}

test "a longer wait stops it for a while, and doesn't pull it back" {
  var pipeline = pipeline_after(100, policy)
  longer = Policy { ..policy, wait: 50 }
  pass(edit pipeline, 40, longer)
  expect pipeline.watermark.time == 89
  pass(edit pipeline, 1, longer)
  expect pipeline.watermark.time == 90
}

test "it stays where it is when every store is idle" {
  var pipeline = pipeline_after(100, policy)
  pass(edit pipeline, 500, policy, silent: Store.all)
  expect pipeline.watermark.time == 90 and pipeline.watermark.slowest() is none
}

test "a timestamp far in the future counts as now" {
  var pipeline = pipeline_after(100, policy)
  for store in Store.all { _ = pipeline.receive(:heartbeat(store, 1_000_000)) }
  pass(edit pipeline, 30, policy, silent: Store.all)
  expect pipeline.watermark.time == 90
}
