// Reads the time at which the analyst is said to have read the report.
import ../rules/sales { Seconds }
import ./format { opening_hour }

pub type Refusal = not_a_time | before_opening | after_clock(Seconds)

pub fn Refusal.reason(self) -> Text {
  match self {
    :not_a_time => "That isn't a time such as 09:15 or 09:15:30."
    :before_opening => "That's before the stores opened, at {format.clock(0)}."
    :after_clock(now) => "The clock had only reached {format.clock(now)}."
  }
}

pub fn parse(text: Str, now: Seconds) -> Seconds {
  claim if succeeds { result <= now }

  second = (since_midnight(text.trim()) else fail Refusal.not_a_time) - 3600 * opening_hour
  if second < 0 { fail Refusal.before_opening }
  if second > now { fail Refusal.after_clock(now) }
  second
}

fn since_midnight(text: Str) -> Int? {
  (hour, some(rest)) = text.cut(':') else return none
  (minute, second) = rest.cut(':')
  hours = try two_digits(hour.pad_start(2, fill: '0'), 24)
  minutes = try two_digits(minute, 60)
  seconds = try two_digits(second else "00", 60)
  if hour.is_empty() { none } else { 3600 * hours + 60 * minutes + seconds }
}

fn two_digits(text: Str, limit: Int) -> Int? {
  number = try text.parse_digits(10)
  if text.size == 2 and number < limit { number } else { none }
}
