// How times and money are written on the page.

pub const opening_hour = 9

// Gives a minute's time of day.
pub fn minute_name(minute: Int) -> Text {
  "{(opening_hour + minute / 60).zero_pad(2)}:{(minute % 60).zero_pad(2)}"
}

pub fn clock(seconds: Int) -> Text { "{minute_name(seconds / 60)}:{(seconds % 60).zero_pad(2)}" }

pub fn duration(seconds: Int) -> Text {
  match (seconds / 60, seconds % 60) {
    (0, rest) => "{rest} s"
    (minutes, 0) => "{minutes} min"
    (minutes, rest) => "{minutes} min {rest} s"
  }
}

pub fn dollars(cents: Int) -> Text {
  require cents >= 0

  "${(cents / 100).with_commas()}.{(cents % 100).zero_pad(2)}"
}

expect minute_name(0) == "09:00" and minute_name(479) == "16:59"
expect clock(3725) == "10:02:05"
expect [0, 59, 60, 125].map(duration) == ["0 s", "59 s", "1 min", "2 min 5 s"]
expect [0, 5, 123_450].map(cents => dollars(cents)) == ["$0.00", "$0.05", "$1,234.50"]

pub fn names(items: [Str]) -> Text {
  if items.size < 2 { return items.join("") }

  "{items[..items.size - 1].join(", ")} and {items[items.size - 1]}"
}

expect names(["A"]) == "A" and names(["A", "B", "C"]) == "A, B and C"
