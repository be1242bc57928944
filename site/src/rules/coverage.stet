// Which minutes a pipeline has called final, and which stores those minutes lack.
import ./pipeline { Pipeline }
import ./sales { Seconds, Store }

// A final minute lacks a store while that store's newest timestamp is earlier than its end.
pub spec fn lacks(pipeline: Pipeline, minute: Int, store: Store) -> Bool {
  minute < pipeline.ledger.finals.size
    and pipeline.watermark.source(store).latest < 60 * (minute + 1)
}

// `latest` has each store's newest timestamp.
pub type Coverage { pub readonly final_minutes: Size, latest: List<Seconds> }
  claim @latest.size == Store.all.size

pub spec fn Coverage.describes(self, pipeline: Pipeline) -> Bool {
  @final_minutes == pipeline.ledger.finals.size and every store: Store {
    @latest[Int(store)] == pipeline.watermark.source(store).latest
  }
}

pub fn Coverage.of(pipeline: Pipeline) -> Coverage {
  claim result.describes(pipeline)

  Coverage {
    final_minutes: pipeline.ledger.finals.size,
    latest: Store.all.map(store => pipeline.watermark.source(store).latest),
  }
}

// How many of the minutes `from..to` lack the store.
pub fn Coverage.minutes_lacking(self, store: Store, from: Int, to: Int) -> Int {
  max(min(to, @final_minutes) - max(from, @latest[Int(store)] / 60), 0)
}
