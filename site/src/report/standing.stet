// How a store looks to the pipeline, which has only its messages to go by.
import ../rules/sales { Store }
import ../rules/watermark { Policy, Watermark }
import ../sim/link { heartbeat_every, shortest_trip }

// A store that's `behind` is being heard, but its newest message is old.
pub type Standing = live | behind | silent(seconds: Int, idle_in: Int) | idle

pub fn standing_of(store: Store, watermark: Watermark, policy: Policy) -> Standing {
  claim (result == :idle) == watermark.source(store).is_idle

  source = watermark.source(store)
  silence = watermark.now - source.heard_at
  if source.is_idle { return :idle }

  // If the limit has just been lowered below the silence, the store has until the next second.
  if silence > heartbeat_every { return :silent(silence, max(policy.idle_after - silence, 1)) }
  if watermark.now - source.latest > heartbeat_every + shortest_trip { :behind } else { :live }
}
