// What the crew do once a pipe has been inspected. Each mutation takes what was on their screen,
// since a colleague or the homeowner may have acted since.
import calls { Seen }
import time
import server/backend { Tx, User }
import ./access
import ./billing
import ./fair_changes
import ./ledger { Charge }
import ./notices
import ./pipe { Pipe }
import ./report { Dig, Job }
import ./saving
import ./state { State }

export mutation book(
  user: User,
  edit db: State,
  edit tx: Tx,
  id: Text,
  seen: Seen<Job>,
  day: time.Date,
) {
  var pipe = unchanged_job(db, user, id, seen)
  pipe.book(day, tx.now)
  saving.save(edit db, edit tx, id, pipe, [:booked(day)])
}

export mutation open(user: User, edit db: State, edit tx: Tx, id: Text, seen: Seen<Job>) {
  var pipe = unchanged_job(db, user, id, seen)
  pipe.open_trench(db.gap)
  saving.save(edit db, edit tx, id, pipe, [:opened])
}

const dig_has_changed = "This dig has changed since you saw it. Look it over, and try again."

export mutation finish(user: User, edit db: State, edit tx: Tx, id: Text, seen: Seen<Dig>) {
  claim if succeeds { state.keeps_rules(old db, db, user, id) } else { identical(db, old db) }
  claim if succeeds and (old db).is_valid() { state.is_recorded(old db, db, id) }
  claim state.only_issues(old db, db, old tx.now)

  var pipe = access.pipe_to_work_on(db, user, id)
  dig = report.planned_digs(pipe, db.terms()).first_where(it => it.id == seen.value.id)
    else fail calls.invalid(dig_has_changed)
  seen.check_unchanged(dig, message: dig_has_changed)
  repair = pipe.finish(dig.feet, db.terms(), tx.now)
  saving.save(edit db, edit tx, id, pipe, [:finished(repair.feet, repair.agreement?.price())])
  charge: Charge = (id, pipe.repairs.size - 1)
  if billing.issue(edit db, charge, pipe.details.address, repair, tx.now) is some(number) {
    notices.queue_for_bill(edit tx, id, "{repair.homeowner}", number, :issued)
  }

  proof if (old db).is_valid() and ((old db).pipe(id), db.pipe(id)) is (some(was), some(now)) {
    prove was.digs(db.gap).has(dig.feet) and was.has_one_answer_each()
    prove every answer in was.answers { was.plan(db.gap).upholds(answer) }
    fair_changes.finishing(was, now, (old db).author(user.id, user.role), db.terms(), repair)
  }
}

export mutation close(user: User, edit db: State, edit tx: Tx, id: Text, seen: Seen<Job>) {
  var pipe = unchanged_job(db, user, id, seen)
  pipe.close_job(db.gap)
  saving.save(edit db, edit tx, id, pipe, [:closed])
}

export mutation reopen(user: User, edit db: State, edit tx: Tx, id: Text, seen: Seen<Job>) {
  var pipe = unchanged_job(db, user, id, seen)
  if pipe.stage is not :closed { fail calls.invalid("This job isn't closed.") }
  pipe.reopen_job()
  saving.save(edit db, edit tx, id, pipe, [:reopened])
}

fn unchanged_job(db: State, user: User, id: Str, seen: Seen<Job>) -> Pipe {
  pipe = access.pipe_to_work_on(db, user, id)
  seen.check_unchanged(Job(pipe, db.gap))
  pipe
}
