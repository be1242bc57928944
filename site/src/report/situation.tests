import ../rules/silence { pass, pipeline_after }

const policy = Policy { wait: 10, idle_after: 60 }

test "the gap between two heartbeats isn't called a silence" {
  var pipeline = pipeline_after(100, policy)
  pass(edit pipeline, 9, policy, silent: [:mall])
  expect while_open(pipeline.watermark, policy).headline == "The watermark is moving."
}

test "a silent store is named, with the time that it has left" {
  var pipeline = pipeline_after(100, policy)
  pass(edit pipeline, 45, policy, silent: [:mall])
  expect while_open(pipeline.watermark, policy) == Situation {
    headline: "Mall is silent, and holds the watermark.",
    detail: "Unless it's heard, it will be declared idle in 15 s.",
    is_held: true,
  }

  expect while_open(pipeline.watermark, Policy { ..policy, idle_after: 30 }).detail
    .ends_with("in 1 s.")
}

test "idle stores are named, until one returns with old sales" {
  var pipeline = pipeline_after(100, policy)
  pass(edit pipeline, 90, policy, silent: [:harbor, :mall])
  expect while_open(pipeline.watermark, policy).headline
    == "The watermark has gone on without Harbor and Mall."
  _ = pipeline.receive(:heartbeat(:mall, 110))
  expect while_open(pipeline.watermark, policy).detail
    == "Its newest message so far is from 09:01:50."
}

test "it says so when every store is idle" {
  var pipeline = pipeline_after(100, policy)
  pass(edit pipeline, 60, policy, silent: Store.all)
  expect while_open(pipeline.watermark, policy).headline == "Every store is idle."
}
