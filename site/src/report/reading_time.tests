test "every second up to the clock is read back, and the next one is refused" {
  for second in 0..=29_000 {
    expect parse(format.clock(second), second) == second
    expect parse(format.clock(second + 1), second) fails Refusal.after_clock(_)
  }
}

test "the seconds and the hour's first zero can be left out" {
  expect parse(each("09:15", "9:15", "9:15:00", " 09:15 "), 1000) == 900
}

test "a time before opening is refused" {
  expect parse(each("08:59", "08:59:59", "00:00", "1:30"), 29_000) fails Refusal.before_opening
}

test "so is anything that isn't a time" {
  text = each(
    "",
    "noon",
    "9",
    "0915",
    ":15",
    "09:",
    "09:5",
    "09:15:",
    "09:15:5",
    "09:60",
    "09:10:60",
    "24:00",
    "009:15",
    "+9:15",
    "09:-1",
    "09:15:00:00",
    "09:15.5",
    "09: 5",
    "9:15 pm",
    "９:１５",
    "99999999999999999999:00",
  )
  expect parse(text, 29_000) fails Refusal.not_a_time
}
