const policy = Policy { wait: 120, idle_after: 60 }

fn pass(edit pipeline: Pipeline, seconds: Int, silent: [Store] = []) {
  for _ in 0..seconds {
    pipeline.tick(policy)
    for store in Store.all {
      if not silent.has(store) { _ = pipeline.receive(:heartbeat(store, pipeline.now())) }
    }
  }
}

test "a minute can be called from the second when it ends until it's final" {
  var pipeline = Pipeline()
  pass(edit pipeline, 59)
  expect obstacle(pipeline, policy, 0) == Obstacle.going_on
  pass(edit pipeline, 1)
  expect obstacle(pipeline, policy, 0) is none
  pass(edit pipeline, 120)
  expect obstacle(pipeline, policy, 0) is none
  pass(edit pipeline, 1)
  expect obstacle(pipeline, policy, 0) == Obstacle.already_final
}

test "silent stores hold just the minutes that they haven't got past, until they're idle" {
  var pipeline = Pipeline()
  pass(edit pipeline, 119)
  pass(edit pipeline, 59, silent: [:harbor, :mall])
  expect obstacle(pipeline, policy, 0) is none
  expect obstacle(pipeline, policy, 1) == Obstacle.held_by([:harbor, :mall])
  pass(edit pipeline, 1, silent: [:harbor, :mall])
  expect obstacle(pipeline, policy, 1) is none

  // One that's back with old sales holds it again.
  _ = pipeline.receive(:heartbeat(:mall, 119))
  expect obstacle(pipeline, policy, 1) == Obstacle.held_by([:mall])
}

test "there's no news to go by from the second before every store is idle" {
  var pipeline = Pipeline()
  pass(edit pipeline, 60)
  pass(edit pipeline, 58, silent: Store.all)
  expect obstacle(pipeline, policy, 0) is none
  for _ in 0..3 {
    pass(edit pipeline, 1, silent: Store.all)
    expect obstacle(pipeline, policy, 0) == Obstacle.no_news
  }
}
