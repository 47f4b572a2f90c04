import ../../share/feet { Stretch }
import ../pipe { agreement, crack_at }

test "a pipe is private to the homeowner that it names" {
  rule = "a pipe is private to the homeowner that it names"
  misfiled = Private("bo@example.com", partly_dug())
  expect verdict("cruz", :crew, db => db.pipes.put("1", misfiled)) == rule
}

test "an answer lapses when its feet or its agreed price change" {
  rule = "an answer lapses when its feet or its agreed price change"
  expect pipe_verdict("cruz", :crew, pipe => pipe.record(crack_at(30))) == rule
  lapsing = pipe_verdict("cruz", :crew, lines: [:lapsed(anns_feet, 740)], pipe => {
    pipe.record(crack_at(30))
    _ = pipe.lapse_answers(10)
  })

  expect lapsing == allowed
}

test "an agreement lapses when its price changes, though its feet don't" {
  lapsed = Event.lapsed(Stretch { from: 39, to: 40 }, 900)
  expect pipe_verdict("cruz", :crew, at_minimum(), pipe => pipe.record(crack_at(40)))
    == "an answer lapses when its feet or its agreed price change"
  lapsing = pipe_verdict("cruz", :crew, at_minimum(), [lapsed], pipe => {
    pipe.record(crack_at(40))
    _ = pipe.lapse_answers(10)
  })

  expect lapsing == allowed
}

test "an answer lapses when a new gap changes its feet or its agreed price" {
  rule = "an answer lapses when a new gap changes its feet or its agreed price"
  expect verdict("al", :admin, db => set_terms(edit db, "al", 8, 185)) == rule
}

test "an offer has one answer at most" {
  rule = "an offer has one answer at most"
  declined = Answer { ..agreement(anns_feet), choice: :declined }
  expect pipe_verdict(
    "ann",
    :homeowner,
    partly_dug(:open),
    pipe => pipe.answers.insert(0, declined),
  ) == rule
}

test "a closed job has no answers" {
  expect pipe_verdict("cruz", :crew, passed_over(), pipe => pipe.close_job(10)) == allowed
  closing =
    pipe_verdict("cruz", :crew, pipe => (pipe.stage, pipe.moves) = (:closed, pipe.moves + 1))
  expect closing == "a closed job has no answers"
}
