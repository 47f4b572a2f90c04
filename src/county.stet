// The gap, the rate and the minimum, which an admin sets for the whole county.
import calls { Edit }
import fields
import server/backend { Tx, User }
import ../share/digs { Gap }
import ../share/refusals
import ../share/terms { Terms }
import ./access
import ./account
import ./pipe { Pipe }
import ./saving
import ./state { State, TermsChange }

export query current_terms(user: User, db: State) -> Terms {
  access.check_is_admin(user)
  db.terms()
}

// `number` counts from 1, at the oldest line.
pub data LogLine { number: Int, at: Moment, admin_email: Text, was: Terms, now: Terms }

pub LogLine is fields.Fields

export query log(user: User, db: State) -> List<LogLine> {
  access.terms_log(db, user).map((position, change) => {
    TermsChange { at, admin_email, was, now } = change
    LogLine { number: position + 1, at, admin_email, was, now }
  })
}

// What a gap would do. It can't be saved while there are `trenches_in_the_way`.
pub data Impact { lapsing: Int, trenches_in_the_way: Int }

export query impact(user: User, db: State, gap: Gap) -> Impact {
  access.check_is_admin(user)
  pipes = access.pipes(db, user)
  Impact {
    lapsing: pipes.values().sum(pipe => pipe.lapsing(gap).size),
    trenches_in_the_way: trenches_in_the_way(pipes, gap),
  }
}

// The work in an open trench may be done already, so a new gap mustn't end an agreement there.
fn trenches_in_the_way(pipes: Map<Text, Pipe>, gap: Gap) -> Int {
  claim (result > 0) == any _, pipe in pipes { is_in_the_way(pipe, gap) }

  var count = 0
  for _, pipe in pipes {
    invariant count >= 0
    invariant (count > 0)
      == any done, other in pipes { not _rest.has(done) and is_in_the_way(other, gap) }

    if pipe.stage is :open and not pipe.lapsing(gap).is_empty() { count += 1 }
  }

  count
}

export mutation set_terms(user: User, edit db: State, edit tx: Tx, change: Edit<Terms>) -> Terms {
  // A new gap reaches every pipe in the county.
  claim if succeeds and (old db).is_valid() {
    db.is_valid() and every id: Text { is_regrouped(old db, db, id) }
  }

  claim db.has_history_of(old db) and every id: Text { has_lapses_recorded(old db, db, id) }
  claim if succeeds { access.is_admin(user) } else { identical(db, old db) }
  claim if succeeds {
    every id: Text { not is_in_the_way((old db).pipe(id), db.gap) }
  }

  claim if succeeds { has_logged(old db, db, user, old tx.now) }

  // Agreements and charges are saved in their pipes, so a new rate or minimum touches none.
  claim if db.gap == (old db).gap { identical(db.pipes, old db.pipes) }
  claim identical(db.bills, old db.bills)

  access.check_is_admin(user)
  (was, now) = (db.terms(), change.over(db.terms()))
  pipes = access.pipes(db, user)
  in_the_way = trenches_in_the_way(pipes, now.gap)
  if in_the_way > 0 {
    fail calls.invalid(refusals.gap_in_open_trenches(in_the_way))
  }

  line = TermsChange { at: tx.now, admin_email: account.person(db, user).email, was, now }
  set_gap(edit db, edit tx, pipes, now.gap)
  (db.rate, db.minimum) = (now.rate, now.minimum)
  if now != was { db.terms_log.insert(db.terms_log.size(), line) }
  now
}

// Sets the gap, and saves each of the county's pipes whose digs it redraws.
fn set_gap(edit db: State, edit tx: Tx, pipes: Map<Text, Pipe>, gap: Gap) {
  proved require every id: Text { pipes.get(id) == db.pipe(id) }
  claim db.gap == gap
  claim if gap == (old db).gap { identical(db.pipes, old db.pipes) }
  claim if (old db).is_valid() {
    db.is_valid() and every id: Text { is_regrouped(old db, db, id) }
  }

  claim db.has_history_of(old db) and every id: Text { has_lapses_recorded(old db, db, id) }

  old_gap = db.gap
  db.gap = gap
  for id, pipe in pipes {
    invariant db.has_history_of(old db)
    invariant if gap == old_gap { identical(db.pipes, old db.pipes) }
    invariant every other: Text {
      if _rest.has(other) { identical(db.pipes.row(other), (old db).pipes.row(other)) }
    }

    invariant every other: Text {
      if (old db).is_valid() and not _rest.has(other) { is_regrouped(old db, db, other) }
    }

    invariant every other: Text { has_lapses_recorded(old db, db, other) }

    if pipe.digs(gap) != pipe.digs(old_gap) {
      saving.save(edit db, edit tx, id, pipe, [:regrouped(gap)])
    }
  }

  proof if (old db).is_valid() { regrouped_state_is_valid(old db, db) }
}

// The trench is open, and at this gap an agreement there would lose its feet or its price.
spec fn is_in_the_way(pipe: Pipe?, gap: Gap) -> Bool {
  pipe is some(found) and found.stage is :open and any answer in found.answers {
    answer.choice is :agreed and not found.plan(gap).upholds(answer)
  }
}

// The log has gained one true line if the terms have changed, and none if they haven't.
spec fn has_logged(before: State, after: State, user: User, at: Moment) -> Bool {
  if after.terms() == before.terms() { return identical(after.terms_log, before.terms_log) }
  next = before.terms_log.size()
  before.terms_log.row(next) is none
    and after.terms_log.differs_only_at(before.terms_log, next)
    and after.terms_log.size() == next + 1
    and after.terms_log.row(next) is some(line)
    and before.people.row(user.id)?.email == line.admin_email
    and (line.at, line.was, line.now) == (at, before.terms(), after.terms())
}

// The pipe has lost just the answers that its digs don't uphold at the new gap.
spec fn is_regrouped(before: State, after: State, id: Str) -> Bool {
  was = before.pipe(id) else return after.pipes.row(id) is none
  after.pipe(id) is some(now)
    and now.is_what_stands_of(was, after.gap)
    and after.pipes.row(id)?.owner == was.owner()
}

spec fn has_lapses_recorded(before: State, after: State, id: Str) -> Bool {
  (some(was), some(now)) = (before.pipe(id), after.pipe(id)) else return true
  every answer in was.answers {
    if answer.choice is :agreed and not now.answers.has(answer) {
      state.has_new_line(id, :lapsed(answer.feet, answer.price()), before, after)
    }
  }
}

proof fn regrouped_state_is_valid(before: State, after: State) {
  require before.is_valid() and every id: Text { is_regrouped(before, after, id) }
  claim after.is_valid()

  prove every id: Text { state.is_valid_row(after.pipes.row(id), after.gap) } by {
    prove state.is_valid_row(before.pipes.row(id), before.gap) and is_regrouped(before, after, id)
    if (before.pipe(id), after.pipe(id)) is (some(was), some(now)) {
      prove every answer in now.answers { was.answers.has(answer) }
      prove now.has_one_answer_each() and not now.is_closed_with_answers()
    }
  }
}
