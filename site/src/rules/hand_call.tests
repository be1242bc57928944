import ./silence { pass, pipeline_after }

const policy = Policy { wait: 120, idle_after: 60 }

test "a minute can be called from the second when it ends until it's final" {
  var pipeline = pipeline_after(59, policy)
  expect obstacle(pipeline, policy, 0) == Obstacle.going_on
  pass(edit pipeline, 1, policy)
  expect obstacle(pipeline, policy, 0) is none
  pass(edit pipeline, 120, policy)
  expect obstacle(pipeline, policy, 0) is none
  pass(edit pipeline, 1, policy)
  expect obstacle(pipeline, policy, 0) == Obstacle.already_final
}

test "silent stores hold just the minutes that they haven't got past, until they're idle" {
  var pipeline = pipeline_after(119, policy)
  pass(edit pipeline, 59, policy, silent: [:harbor, :mall])
  expect obstacle(pipeline, policy, 0) is none
  expect obstacle(pipeline, policy, 1) == Obstacle.held_by([:harbor, :mall])
  pass(edit pipeline, 1, policy, silent: [:harbor, :mall])
  expect obstacle(pipeline, policy, 1) is none

  // One that's back with old sales holds it again.
  _ = pipeline.receive(:heartbeat(:mall, 119))
  expect obstacle(pipeline, policy, 1) == Obstacle.held_by([:mall])
}

test "there's no news to go by from the second before every store is idle" {
  var pipeline = pipeline_after(60, policy)
  pass(edit pipeline, 58, policy, silent: Store.all)
  expect obstacle(pipeline, policy, 0) is none
  for _ in 0..3 {
    pass(edit pipeline, 1, policy, silent: Store.all)
    expect obstacle(pipeline, policy, 0) == Obstacle.no_news
  }
}
