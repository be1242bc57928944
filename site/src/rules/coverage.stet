// Which minutes a pipeline has called final, and which stores those minutes lack.
import ./pipeline { Pipeline }
import ./sales { Seconds, Store }

// A final minute lacks a store while that store's newest timestamp is earlier than its end.
pub spec fn lacks(pipeline: Pipeline, minute: Int, store: Store) -> Bool {
  minute < pipeline.ledger.finals.size
    and pipeline.watermark.source(store).latest < 60 * (minute + 1)
}

// `latest` has each store's newest timestamp.
pub type Coverage { pub readonly final_minutes: Size, latest: List<Seconds> }
  claim @latest.size == Store.all.size

pub spec fn Coverage.describes(self, pipeline: Pipeline) -> Bool {
  @final_minutes == pipeline.ledger.finals.size and every store: Store {
    @latest[Int(store)] == pipeline.watermark.source(store).latest
  }
}

pub fn Coverage.of(pipeline: Pipeline) -> Coverage {
  claim result.describes(pipeline)

  Coverage {
    final_minutes: pipeline.ledger.finals.size,
    latest: Store.all.map(store => pipeline.watermark.source(store).latest),
  }
}

// How many of the minutes `from..to` lack the store.
pub fn Coverage.minutes_lacking(self, store: Store, from: Int, to: Int) -> Int {
  claim every pipeline: Pipeline {
    if @describes(pipeline) {
      result == range_list(from, to).count(it => lacks(pipeline, it, store))
    }
  } by {
    lacking_minutes_are_a_run(pipeline, store, from, to)
  }

  max(min(to, @final_minutes) - max(from, @latest[Int(store)] / 60), 0)
}

proof fn lacking_minutes_are_a_run(pipeline: Pipeline, store: Store, from: Int, to: Int) {
  decreases max(to - from, 0)
  claim range_list(from, to).count(it => lacks(pipeline, it, store)) == max(
    min(to, pipeline.ledger.finals.size) - max(from, pipeline.watermark.source(store).latest / 60),
    0,
  )

  if from < to { lacking_minutes_are_a_run(pipeline, store, from, to - 1) }
}
