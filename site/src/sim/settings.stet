// The settings that can be chosen, in seconds. The chart scores each wait with each idle limit.
import ../rules/watermark { Policy }

pub const wait_step = 10
pub const longest_wait = 120
pub const waits = List.filled_by(longest_wait / wait_step + 1, step => step * wait_step)
pub const idle_limits: List<Int> = [60, 180, 600]

pub const usual_policy = Policy { wait: 40, idle_after: 180 }
