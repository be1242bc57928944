fn sale(id: Int, at: Seconds, cents: Int) -> Sale { Sale { id, store: :mall, at, cents } }

test "a sale counts in the minute when it happened, and not the one when it arrived" {
  var ledger = Ledger()
  expect ledger.record(sale(1, 59, 500), 200) == :on_time
  expect ledger.record(sale(2, 60, 70), 200) == :on_time
  expect ledger.record(sale(3, 0, 3), 201) == :on_time
  expect [0, 1, 2, 3].map(minute => ledger.total(minute)) == [503, 70, 0, 0]
}

test "two sales that differ only in their ids both count" {
  var ledger = Ledger()
  expect ledger.record(sale(1, 10, 500), 11) == :on_time
  expect ledger.record(sale(2, 10, 500), 11) == :on_time
  expect ledger.total(0) == 1000
}

test "a copy is dropped, both before and after its minute is final" {
  var ledger = Ledger()
  expect ledger.record(sale(1, 10, 500), 11) == :on_time
  expect ledger.record(sale(1, 10, 500), 12) == :duplicate
  ledger.finalize_next(70)
  expect ledger.record(sale(1, 10, 500), 80) == :duplicate
  expect ledger.total(0) == 500 and ledger.corrections.is_empty()
}

test "each late sale is listed once, and the first report is kept" {
  var ledger = Ledger()
  expect ledger.record(sale(1, 10, 500), 11) == :on_time
  ledger.finalize_next(70)
  expect ledger.record(sale(2, 20, 40), 80) == :late
  expect ledger.record(sale(2, 20, 40), 85) == :duplicate
  expect ledger.record(sale(3, 5, 6), 90) == :late
  expect ledger.total(0) == 546
  expect ledger.finals == [Final { cents: 500, at: 70 }]
  expect ledger.corrections == [
    Correction { sale: sale(2, 20, 40), at: 80, before: 500, after: 540 },
    Correction { sale: sale(3, 5, 6), at: 90, before: 540, after: 546 },
  ]
}

test "a minute that was final with no sales is corrected from zero" {
  var ledger = Ledger()
  ledger.finalize_next(60)
  expect ledger.record(sale(1, 30, 250), 900) == :late
  expect ledger.corrections.map(it => (it.before, it.after)) == [(0, 250)]
}
