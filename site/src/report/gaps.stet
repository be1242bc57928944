// The stores that a total's final minutes lack.
import ../rules/coverage { Coverage }
import ../rules/sales { Store }
import ./format

// This many final minutes lack the store.
pub data Gap { key store: Store, minutes: Int }

// There's one for each store that any of the minutes `start..end` lack.
pub fn gaps_in(coverage: Coverage, start: Int, end: Int) -> List<Gap> {
  Store.all
    .map(store => Gap { store, minutes: coverage.minutes_lacking(store, start, end) })
    .filter(gap => gap.minutes > 0)
}

pub fn Gap.text(self) -> Text {
  "{@store.label} for {@minutes.with_noun("minute", "minutes")}"
}

// Gives "Airport for 4 minutes and Mall for 9 minutes", or none if there are no gaps.
pub fn describe_gaps(gaps: [Gap]) -> Text? {
  if gaps.is_empty() { return none }

  texts = gaps.map(gap => gap.text())
  format.names(texts.map(text => text[..]))
}
