import ./pipe { agreement, sample_pipe }

test "each price is in the total for its answer, at the rate that was agreed" {
  var pipe = sample_pipe([0, 5, 6, 10, 11, 12, 20, 22, 23, 35, 37, 39, 41, 60])
  terms = Terms { gap: 3, rate: 200 }
  pipe.give_answer(Answer { ..agreement(Stretch { from: 5, to: 7 }), choice: :declined })
  pipe.give_answer(agreement(Stretch { from: 10, to: 13 }))
  pipe.give_answer(agreement(Stretch { from: 35, to: 40 }))
  pipe.open_trench(terms.gap)
  _ = pipe.finish(Stretch { from: 35, to: 42 }, terms, Moment.epoch())

  report = Report("1", pipe, terms, is_mine: true)
  expect report.digs.map(dig => dig.private?.price else 0) == [200, 400, 555, 800, 925, 0]
  expect report.totals
    == Totals { county_feet: 3, private_feet: 15, undecided: 1_000, agreed: 555, charged: 925 }
}

test "a pipe with no defects has nothing to pay" {
  expect Report("1", sample_pipe([]), Terms { gap: 10, rate: 185 }, is_mine: true).totals
    == Totals {}
}
