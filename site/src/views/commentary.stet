// The sentence above the timeline.
import ../report/situation { Situation }
import ../sim/day { Day }

pub view Commentary(day: Day) {
  live now = if day.is_over() {
    Situation {
      headline: "The day is over.",
      detail: "Every sale has arrived, and its numbers won't change again.",
    }
  } else if not day.is_open() {
    Situation {
      headline: "The stores have closed.",
      detail: "They're all connected, and are sending what they have left.",
    }
  } else {
    situation.describe(day.pipeline.watermark, day.policy)
  }

  <p class="commentary" class.is-held={@now.is_held}>
    <strong>{@now.headline}</strong>" {@now.detail}"
  </p>
}
