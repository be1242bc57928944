import ../sim/opening

test "the outline is a staircase" {
  steps: List<Step> = [Step { at: 70, cents: 100 }, Step { at: 110, cents: 400 }]
  expect Growth { start: 60, end: 160, top: 400, steps }.outline()
    == "0,100 10,100 10,75 50,75 50,0 100,0 100,100"
}

test "09:17 reaches its first final total by 09:18:53, and then steps up at each correction" {
  steps = Growth.of(opening.morning(opening.first_seed), 17).steps
  expect steps.last_where(step => step.at < 1133)?.cents == 59_033
  expect steps.first_where(step => step.at >= 1133) == Step { at: 1169, cents: 64_072 }
  expect steps.last() == Step { at: 1196, cents: 79_771 }
}

test "a provisional total isn't drawn into the future" {
  day = opening.morning(opening.first_seed)
  expect Growth.of(day, 24).end == day.now()
}

test "a minute that has only just begun is a flat line" {
  expect Growth.of(Day(1), 0).outline() == "0,100 100,100 100,100"
}
