// The sentence above the timeline: what the watermark is doing and why, or how the day is ending.
import ../rules/sales { Store }
import ../rules/watermark { Policy, Watermark }
import ../sim/day { Day }
import ./format
import ./standing { standing_of }

pub data Situation { headline: Text, detail: Text, is_held: Bool = false }

pub fn describe(day: Day) -> Situation {
  if day.is_over() {
    Situation {
      headline: "The day is over.",
      detail: "Every sale has arrived, and its numbers won't change again.",
    }
  } else if not day.is_open() {
    Situation {
      headline: "The stores have closed.",
      detail: "They're all connected, and are sending what they have left.",
    }
  } else {
    while_open(day.pipeline.watermark, day.policy)
  }
}

fn while_open(watermark: Watermark, policy: Policy) -> Situation {
  slowest = watermark.slowest() else return Situation {
    headline: "Every store is idle.",
    detail: "With no news to go by, the watermark stays where it is until one of them is heard.",
    is_held: true,
  }

  held_by(slowest, watermark, policy) else moving(watermark, policy)
}

fn held_by(store: Store, watermark: Watermark, policy: Policy) -> Situation? {
  latest = watermark.source(store).latest
  (headline, detail) = match standing_of(store, watermark, policy) {
    :silent(_, idle_in) => (
      "{store.label} is silent, and holds the watermark.",
      "Unless it's heard, it will be declared idle in {format.duration(idle_in)}.",
    )
    :behind => (
      "{store.label} is behind, and holds the watermark.",
      "Its newest message so far is from {format.clock(latest)}.",
    )
    _ if watermark.time > max(latest - policy.wait, 0) => (
      "The watermark never moves backward.",
      "The wait would now put it earlier, so it stays at {format.clock(watermark.time)} until the stores catch up.",
    )
    else => return none
  }

  Situation { headline, detail, is_held: true }
}

fn moving(watermark: Watermark, policy: Policy) -> Situation {
  idle = Store.all.filter(store => watermark.source(store).is_idle)
  if idle.is_empty() {
    return Situation {
      headline: "The watermark is moving.",
      detail: "It trails the slowest store by {format.duration(policy.wait)}, and a minute is final once it has passed. Try switching a store off.",
    }
  }

  Situation {
    headline: "The watermark has gone on without {format.names(idle.map(store => store.label))}.",
    detail: "An idle store's sales are missing from the final totals, and will return as corrections.",
  }
}
