// When a minute can be called final by hand. A call skips only the wait for stragglers.
import ./pipeline { Pipeline }
import ./sales { Store }
import ./watermark { Policy, Watermark }

// With `no_news`, every store is idle, or will be in the next second.
pub type Obstacle = already_final | going_on | held_by(List<Store>) | no_news

// Only the wait keeps the watermark from `end`, and that will still be so in the next second.
pub spec fn can_be_called(watermark: Watermark, policy: Policy, end: Int) -> Bool {
  watermark.time < end and watermark.is_clear_to(end) and will_have_news(watermark, policy)
}

spec fn will_have_news(watermark: Watermark, policy: Policy) -> Bool {
  any store: Store {
    source = watermark.source(store)
    not source.is_idle and watermark.now + 1 - source.heard_at < policy.idle_after
  }
}

// What would keep a call from taking effect in the next second.
pub fn obstacle(pipeline: Pipeline, policy: Policy, minute: Size) -> Obstacle? {
  claim (result is none) == can_be_called(pipeline.watermark, policy, 60 * (minute + 1))

  // The reason that's given is true, and names just the stores that hold the minute.
  claim (result is some(:already_final)) == (minute < pipeline.ledger.finals.size)
  claim (result is some(:going_on)) == (pipeline.now() < 60 * (minute + 1))
  claim if result is some(:held_by(stores)) {
    not stores.is_empty() and every store: Store {
      source = pipeline.watermark.source(store)
      stores.has(store) == (not source.is_idle and source.latest < 60 * (minute + 1))
    }
  }

  claim if result is some(:no_news) { not will_have_news(pipeline.watermark, policy) }

  (watermark, end) = (pipeline.watermark, 60 * (minute + 1))
  if pipeline.ledger.is_final(minute) { return :already_final }
  if watermark.now < end { return :going_on }

  awake = Store.all.filter(store => not watermark.source(store).is_idle)
  behind = awake.filter(store => watermark.source(store).latest < end)
  if not behind.is_empty() { return :held_by(behind) }

  if awake.all(store => watermark.now + 1 - watermark.source(store).heard_at >= policy.idle_after) {
    return :no_news
  }

  none
}
