// What "if it had been used all day" means. Only claims use this, and the page never runs it.
import ./pipeline { Event, Pipeline, continues }
import ./watermark { Policy }

// A real pipeline that has been through these events with one policy. To a proof, it's none if the
// pipeline's code would panic on the way, as by an overflow.
pub spec fn replay(history: [Event], policy: Policy) -> Pipeline? {
  claim if result is some(pipeline) { pipeline.history == history }

  last = history.last() else return start()
  earlier = replay(history[..history.size - 1], policy) else return none
  step(earlier, last, policy)
}

// These two are optional only so that a recursive spec may call them.
fn start() -> Pipeline? {
  claim result is not none

  Pipeline()
}

fn step(pipeline: Pipeline, event: Event, policy: Policy) -> Pipeline? {
  claim result is not none

  var next = copy pipeline
  match event {
    :second => next.tick(policy)
    :arrival(message) => _ = next.receive(message)
  }

  next
}

// A replay of more of the day takes back nothing that a replay of less had reported.
pub proof fn replay_only_adds(earlier: [Event], later: [Event], policy: Policy) {
  require continues(later, earlier)
  claim if replay(earlier, policy) is some(before) and replay(later, policy) is some(after) {
    after.ledger.finals.starts_with(before.ledger.finals)
  }

  if later.size > earlier.size { replay_only_adds(earlier, later[..later.size - 1], policy) }
}
