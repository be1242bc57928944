import ./silence { pipeline_after }
import ./watermark { Policy }

// With this, four minutes have gone final after 250 seconds without a word from Mall.
const policy = Policy { wait: 0, idle_after: 30 }

test "only final minutes lack a store" {
  coverage = Coverage.of(pipeline_after(250, policy, silent: [:mall]))
  expect Store.all.map(store => coverage.minutes_lacking(store, 0, 60)) == [0, 0, 0, 4, 0]
  expect [3, 4, 5].map(minute => coverage.minutes_lacking(:mall, minute, minute + 1)) == [1, 0, 0]
}

test "a minute lacks a store that's back, until its timestamps reach the minute's end" {
  var pipeline = pipeline_after(250, policy, silent: [:mall])
  for (stamp, minutes) in [(59, 4), (60, 3), (10, 3), (239, 1), (240, 0)] {
    _ = pipeline.receive(:heartbeat(:mall, stamp))
    expect Coverage.of(pipeline).minutes_lacking(:mall, 0, 60) == minutes
  }
}
