// The sentence above the timeline.
import ../report/situation
import ../sim/day { Day }

pub view Commentary(day: Day) {
  live now = situation.describe(day)

  <p class="commentary" class.is-held={@now.is_held}>
    <strong>{@now.headline}</strong>" {@now.detail}"
  </p>
}
