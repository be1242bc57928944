// How tests let a pipeline's time pass while some stores are silent.
import ./pipeline { Pipeline }
import ./sales { Store }
import ./watermark { Policy }

// Every store that isn't silent reports the time in each second.
pub fn pass(edit pipeline: Pipeline, seconds: Int, policy: Policy, silent: [Store] = []) {
  for _ in 0..seconds {
    pipeline.tick(policy)
    for store in Store.all {
      if not silent.has(store) { _ = pipeline.receive(:heartbeat(store, pipeline.now())) }
    }
  }
}

// A new pipeline, once it has passed these seconds.
pub fn pipeline_after(seconds: Int, policy: Policy, silent: [Store] = []) -> Pipeline {
  var pipeline = Pipeline()
  pass(edit pipeline, seconds, policy, silent: silent)
  pipeline
}
