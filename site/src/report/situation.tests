const policy = Policy { wait: 10, idle_after: 60 }

// Every store reports for 100 seconds, and then these ones are silent for `seconds`.
fn after_silence(silent: [Store], seconds: Int) -> Watermark {
  var watermark = Watermark()
  for second in 1..=100 + seconds {
    watermark.tick(policy)
    for store in Store.all {
      if second <= 100 or not silent.has(store) { watermark.hear(store, second) }
    }
  }

  watermark
}

test "the gap between two heartbeats isn't called a silence" {
  expect describe(after_silence([:mall], 9), policy).headline == "The watermark is moving."
}

test "a silent store is named, with the time that it has left" {
  watermark = after_silence([:mall], 45)
  expect describe(watermark, policy) == Situation {
    headline: "Mall is silent, and holds the watermark.",
    detail: "Unless it's heard, it will be declared idle in 15 s.",
    is_held: true,
  }

  expect describe(watermark, Policy { ..policy, idle_after: 30 }).detail.ends_with("in 1 s.")
}

test "idle stores are named, until one returns with old sales" {
  var watermark = after_silence([:harbor, :mall], 90)
  expect describe(watermark, policy).headline
    == "The watermark has gone on without Harbor and Mall."
  watermark.hear(:mall, 110)
  expect describe(watermark, policy).detail == "Its newest message so far is from 09:01:50."
}

test "it says so when every store is idle" {
  expect describe(after_silence(Store.all, 60), policy).headline == "Every store is idle."
}
