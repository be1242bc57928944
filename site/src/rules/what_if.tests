import ./sales { Sale }

test "a score has the mean delay of the final minutes, and what came late" {
  var ledger = Ledger()
  _ = ledger.record(Sale { id: 1, store: :mall, at: 10, cents: 700 }, 15)
  ledger.finalize_next(70)
  ledger.finalize_next(155)
  _ = ledger.record(Sale { id: 2, store: :mall, at: 20, cents: 100 }, 160)
  expect Score.of(ledger, 5).mean_delay() == 22.5
  expect Score.of(ledger, 5).late_cents == 100
}

test "a minute after closing time isn't scored" {
  var ledger = Ledger()
  for _ in 0..3 { ledger.finalize_next(200) }
  expect Score.of(ledger, 2) == Score { final_minutes: 2, total_delay: 140 + 80 }
}

test "a provisional minute counts once it has waited longer than the mean" {
  score = Score { final_minutes: 2, total_delay: 100 }
  expect score.mean_delay_at(229, 5) == 50.0
  expect score.mean_delay_at(260, 5) == (100.0 + 80.0) / 3.0
  expect score.mean_delay_at(900, 4) == (100.0 + 720.0 + 660.0) / 4.0
}

expect Score {}.mean_delay() == 0.0
