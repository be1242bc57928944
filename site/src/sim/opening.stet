// The page opens on a morning that's under way, so that there's a history to look at.
import ../rules/sales { Seconds }
import ./day { Day }

pub const first_seed = 3

// The analyst read her report at 09:19:00, during Harbor's outage.
pub const read_at: Seconds = 19 * 60

// Summit has had an outage that was within the idle limit, and Harbor one that wasn't.
pub fn morning(seed: Int) -> Day {
  var day = Day(seed)
  day.run(5 * 60)
  day.set_connection(:summit, :offline_until(day.now() + 150))
  day.run(10 * 60 + 10)
  day.set_connection(:harbor, :offline_until(day.now() + 270))
  day.run(9 * 60 + 20)
  day
}
