const sur = Coop(1)
const norte = Coop(2)

test "a repeated receipt is charged once" {
  var ledger = Ledger.new()
  for job in [7, 8, 7, 7] { ledger.book_received(sur, Receipt { job, seconds: 60 }) }
  expect ledger.received_from(sur) == 120
}

test "what we owe a partner is their help less ours" {
  var ledger = Ledger.new()

  // Job numbers are each owner's own, so these are three different jobs.
  ledger.book_received(sur, Receipt { job: 1, seconds: 100 })
  ledger.book_given(sur, Receipt { job: 1, seconds: 30 })
  ledger.book_given(norte, Receipt { job: 1, seconds: 5 })
  expect ledger.owed_to(sur) == 70
  expect ledger.owed_to(norte) == -5
  expect ledger.owed_to(Coop(3)) == 0
}
