// How a minute's total grew as its sales arrived.
import ../sim/day { Day }

// The total became `cents` at the time `at`.
pub data Step { at: Int, cents: Int }

// The drawing covers the times from `start` to `end`, and the totals up to `top`.
pub data Growth { start: Int, end: Int, top: Int, steps: List<Step> }

pub fn Growth.of(day: Day, minute: Size) -> Growth {
  start = 60 * minute
  arrivals = day.receipts_between(start, start + 60)
    .filter_map(receipt => receipt.arrived_at.map(at => (at, receipt.sale.cents)))

  var steps = List<Step>(), total = 0
  for (at, cents) in arrivals.sorted() {
    total += cents
    steps.push(Step { at, cents: total })
  }

  settled_at = day.pipeline.ledger.finals.get(minute)?.at else day.now()
  last_event = max(settled_at, steps.last()?.at else 0)

  // There's a margin after the last event, but it stops at the clock.
  end = min(last_event + (last_event - start) / 6, day.now())
  Growth { start, end: max(end, start + 1), top: max(total, 1), steps }
}

// These give a place in percent, from the top left corner.
pub fn Growth.x(self, time: Int) -> F64 { 100.0 * F64(time - @start) / F64(@end - @start) }
pub fn Growth.y(self, cents: Int) -> F64 { 100.0 - 100.0 * F64(cents) / F64(@top) }

// The corners of the area under the total, as an SVG polygon's points.
pub fn Growth.outline(self) -> Text {
  var corners = "0,100", height = 100.0
  for step in @steps {
    corners += " {@x(step.at)},{height}"
    height = @y(step.cents)
    corners += " {@x(step.at)},{height}"
  }

  "{corners} 100,{height} 100,100"
}
