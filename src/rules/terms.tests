test "only an admin sets the terms" {
  rule = "only an admin sets the terms"
  expect verdict("al", :admin, db => set_terms(edit db, "al", 12, 200)) == allowed
  expect verdict("cruz", :crew, db => db.gap = 12) == rule
  expect verdict("cruz", :crew, db => db.rate = 200) == rule
  expect verdict("cruz", :crew, db => db.minimum = 900) == rule
}

test "the log of the terms is only ever added to" {
  rule = "the log of the terms is only ever added to"
  expect verdict("al", :admin, db => db.terms_log.remove(0)) == rule
  expect verdict("al", :admin, db => db.terms_log.put(0, logged("ann", db.terms(), db.terms())))
    == rule
}

test "each change of the terms gets one true line" {
  rule = "each change of the terms gets one true line"
  expect verdict("al", :admin, db => db.gap = 12) == rule
  expect verdict("al", :admin, db => db.rate = 1) == rule
  expect verdict("al", :admin, db => db.minimum = 900) == rule
  expect verdict("al", :admin, db => set_terms(edit db, "al", 10, 185)) == rule
  expect verdict("al", :admin, db => set_terms(edit db, "ann", 10, 1)) == rule

  (was, now) = (State {}.terms(), Terms { gap: 10, rate: 1 })
  true_line = logged("al", was, now)
  lines: List<TermsChange> = each(
    [true_line, true_line],
    [logged("al", now, now)],
    [logged("al", was, was)],
    [logged("al", was, Terms { ..now, minimum: 900 })],
    [TermsChange { ..true_line, at: Moment.epoch() + 1s }],
  )

  misleading = verdict("al", :admin, db => {
    db.rate = 1
    for i, line in lines { db.terms_log.insert(i + 1, line) }
  })

  expect misleading == rule
}
