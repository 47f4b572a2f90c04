type Number = Int where 1 <= it <= 130

test "a bill's number finds just that bill, however it's written" (wanted: Number) {
  rows = List.filled_by(125, i => Row {
    number: i + 1,
    address: "Elm St",
    to: "ann@example.com",
    due: Moment.epoch(),
    amount: 185,
    balance: 185,
    status: :not_yet_due,
  })

  for word in ["", "bill ", "Bill ", " BILL  "] {
    for sign in ["", "#"] {
      found = matching(rows, board.short_query(Query { search: "{word}{sign}{wanted}" }))
      expect found == rows.filter(row => row.number == wanted)
    }
  }
}
