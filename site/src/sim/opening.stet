// The page opens on a morning that's under way, so that there's a history to look at.
import ./day { Day }

pub const first_seed = 3

// Summit has had an outage that was within the idle limit, and Harbor one that wasn't.
pub fn morning(seed: Int) -> Day {
  var day = Day(seed)
  day.run(5 * 60)
  day.set_connection(:summit, :offline_until(day.now() + 150))
  day.run(10 * 60 + 10)
  day.set_connection(:harbor, :offline_until(day.now() + 270))
  day.run(9 * 60 + 20)
  day
}
