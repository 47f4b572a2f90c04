// What the crew record as they inspect a pipe.
import server/backend { Tx, User }
import ../share/defects { Finding }
import ./access
import ./events { Event }
import ./fair_changes
import ./forecast_proofs { lapses_just }
import ./saving
import ./state { State }

export mutation record(user: User, edit db: State, edit tx: Tx, id: Text, finding: Finding) {
  claim if succeeds { state.keeps_rules(old db, db, user, id) } else { identical(db, old db) }
  claim if succeeds and (old db).is_valid() { state.is_recorded(old db, db, id) }
  claim if succeeds
      and (old db).is_valid()
      and ((old db).pipe(id), db.pipe(id)) is (some(was), some(now)) {
    lapses_just(was.forecast(db.gap).if_recorded(finding.at), was, now)
  }

  var pipe = access.pipe_to_work_on(db, user, id)
  var events: List<Event> = [:found(finding)]
  if pipe.stage is :closed { events.push(:reopened) }
  pipe.record(finding)
  spec recorded = pipe
  extended = pipe.extend_agreements(db.gap)
  spec edited = pipe
  events.extend(extended.map(answer => Event.extended(answer.feet, answer.price())))
  saving.save(edit db, edit tx, id, pipe, events)

  proof if (old db).is_valid() and ((old db).pipe(id), db.pipe(id)) is (some(was), some(now)) {
    author = (old db).author(user.id, user.role)
    fair_changes.finding(was, recorded, edited, now, author, db.terms(), extended)
    prove every later in extended {
      state.has_new_line(id, :extended(later.feet, later.price()), old db, db)
    }

    prove state.is_recorded(old db, db, id)
    forecast_proofs.recording(was, recorded, edited, now, db.gap, finding.at, extended)
  }
}

// A defect is never edited, so its number says all that the crew saw.
export mutation remove(user: User, edit db: State, edit tx: Tx, id: Text, number: Int) {
  claim if succeeds { state.keeps_rules(old db, db, user, id) } else { identical(db, old db) }
  claim if succeeds and (old db).is_valid() { state.is_recorded(old db, db, id) }
  claim if succeeds
      and (old db).is_valid()
      and ((old db).pipe(id), db.pipe(id)) is (some(was), some(now)) {
    lapses_just(was.forecast(db.gap).if_removed(number), was, now)
  }

  var pipe = access.pipe_to_work_on(db, user, id)
  finding = pipe.remove_defect(number)
  spec edited = pipe
  saving.save(edit db, edit tx, id, pipe, [:removed(finding)])

  proof if (old db).is_valid() and ((old db).pipe(id), db.pipe(id)) is (some(was), some(now)) {
    fair_changes.amending(was, edited, now, (old db).author(user.id, user.role), db.terms())
    forecast_proofs.removing(was, edited, now, db.gap, number)
  }
}
