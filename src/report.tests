import ../share/feet { Foot }
import ./pipe { agreement, crack_at, sample_pipe }

test "each price is in the total for its answer, at the rate that was agreed" {
  var pipe = sample_pipe([0, 5, 6, 10, 11, 12, 20, 22, 23, 35, 37, 39, 41, 60])
  terms = Terms { gap: 3, rate: 200 }
  pipe.give_answer(Answer { ..agreement(Stretch { from: 5, to: 7 }), choice: :declined })
  pipe.give_answer(agreement(Stretch { from: 10, to: 13 }))
  pipe.give_answer(agreement(Stretch { from: 35, to: 40 }))
  pipe.open_trench(terms.gap)
  _ = pipe.finish(Stretch { from: 35, to: 42 }, terms, Moment.epoch())

  report = Report("1", pipe, terms, is_mine: true)
  expect report.digs.map(dig => dig.private?.price else 0) == [200, 400, 555, 800, 925, 0]
  expect report.totals
    == Totals { county_feet: 3, private_feet: 15, undecided: 1_000, agreed: 555, charged: 925 }
}

test "a pipe with no defects has nothing to pay" {
  expect Report("1", sample_pipe([]), Terms { gap: 10, rate: 185 }, is_mine: true).totals
    == Totals {}
}

test "a foot that was repaired twice counts once, and a county foot doesn't count" {
  (terms, now) = (Terms { gap: 10, rate: 185 }, Moment.epoch())
  var pipe = Pipe { ..sample_pipe([]), stage: :open }
  for (first, last) in [(30, 36), (34, 37), (39, 44)] {
    for foot in [first, last] { pipe.record(crack_at(Foot(foot))) }
    pipe.give_answer(agreement(pipe.offers(10)[0]))
    _ = pipe.finish(pipe.digs(10)[0], terms, now)
  }

  for foot in [29, 37, 45] { pipe.record(crack_at(Foot(foot))) }
  offer = planned_digs(pipe, terms)[0].private else panic("it has private feet")
  expect offer.feet.label() == "29–40 ft" and offer.price == 2_035 and offer.repaired_before == 9
}
