// When a minute can be called final by hand. A call skips only the wait for stragglers.
import ./pipeline { Pipeline }
import ./sales { Store }
import ./watermark { Policy }

// With `no_news`, every store is idle, or will be in the next second.
pub type Obstacle = already_final | going_on | held_by(List<Store>) | no_news

// What would keep a call from taking effect in the next second.
pub fn obstacle(pipeline: Pipeline, policy: Policy, minute: Size) -> Obstacle? {
  (watermark, end) = (pipeline.watermark, 60 * (minute + 1))
  if pipeline.ledger.is_final(minute) { return :already_final }
  if watermark.now < end { return :going_on }

  awake = Store.all.filter(store => not watermark.source(store).is_idle)
  behind = awake.filter(store => watermark.source(store).latest < end)
  if not behind.is_empty() { return :held_by(behind) }

  if awake.all(store => watermark.now + 1 - watermark.source(store).heard_at >= policy.idle_after) {
    return :no_news
  }

  none
}
