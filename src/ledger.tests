test "a bill is overdue from the very moment that it's due, unless it's settled" {
  (feet, due) = (Stretch { from: 36, to: 40 }, Moment.epoch() + 720h)
  bill = Bill {
    number: 1,
    address: "12 Elm St",
    feet,
    rate: 185,
    amount: 740,
    issued_at: Moment.epoch(),
    due,
  }

  var ledger = Ledger { bill }
  expect ledger.status(due - 1us) is :not_yet_due and ledger.status(due) is :overdue
  ledger.enter(Entry { action: :waiver(740), reason: "hardship", at: due, author_id: "al" })
  expect ledger.status(due - 1us) is :settled and ledger.status(due) is :settled
}
