// Reading, adding, correcting and removing pipes.
import calls { Edit, Seen }
import server/backend { Tx, User }
import ../share/terms { Terms }
import ./access
import ./events
import ./fair_changes
import ./forecast_proofs { lapses_just }
import ./notices
import ./pipe { Pipe }
import ./report { Report }
import ./saving
import ./state { State }

pub type Details = pipe.Details

export query mine(user: User, db: State) -> List<Report> {
  claim if succeeds {
    every shown in result { names_no_earlier_homeowner(shown) }
  }

  access.own_pipes(db, user).map((id, found) => Report(id, found, db.terms(), is_mine: true))
}

export query report(user: User, db: State, id: Text) -> Report {
  claim if access.visible(db, user, id) is some(saved) {
    succeeds
      and result == Report(
        id,
        saved,
        Terms { gap: db.gap, rate: db.rate, minimum: db.minimum },
        result.is_mine,
      )
  } else {
    fails
  }

  // A pipe's homeowner reads it as that, whatever their role is.
  claim if succeeds and access.visible(db, user, id) is some(saved) {
    is_theirs = db.people.row(user.id)?.email == saved.owner()
    result.is_mine == is_theirs and (not is_theirs or names_no_earlier_homeowner(result))
  }

  found = access.pipe(db, user, id)
  Report(id, found, db.terms(), is_mine: access.is_homeowner(db, user, found.details))
}

spec fn names_no_earlier_homeowner(shown: Report) -> Bool {
  every dig in shown.digs { dig.charged_to is none }
}

export mutation add(user: User, edit db: State, edit tx: Tx, details: Details) -> Text {
  access.check_may_work_on(db, user, details)
  id = tx.new_id()
  if db.pipes.has(id) { panic("a new id is never in use") }
  check_details(db, id, none, details)
  saving.save(edit db, edit tx, id, Pipe { details }, [:added])
  id
}

export query details_to_edit(user: User, db: State, id: Text) -> Details {
  access.pipe_to_work_on(db, user, id).details
}

export mutation update(
  user: User,
  edit db: State,
  edit tx: Tx,
  id: Text,
  change: Edit<Details>,
) -> Details {
  claim if succeeds { state.keeps_rules(old db, db, user, id) } else { identical(db, old db) }
  claim if succeeds and (old db).is_valid() { state.is_recorded(old db, db, id) }
  claim if succeeds
      and (old db).is_valid()
      and ((old db).pipe(id), db.pipe(id)) is (some(was), some(now)) {
    if result.owner_email == was.details.owner_email {
      lapses_just(was.forecast(db.gap).if_line_moved(result.county_line), was, now)
    }
  }

  var found = access.pipe_to_work_on(db, user, id)
  details = change.over(found.details)
  access.check_may_work_on(db, user, details)
  check_details(db, id, found.details, details)
  changes = events.of_edit(found, details)
  if changes.has(:transferred) { notices.queue_for_earlier_homeowner(edit tx, id, found) }
  found.set_details(details)
  spec edited = found
  saving.save(edit db, edit tx, id, found, changes)

  proof if (old db).is_valid() and ((old db).pipe(id), db.pipe(id)) is (some(was), some(now)) {
    fair_changes.amending(was, edited, now, (old db).author(user.id, user.role), db.terms())
    forecast_proofs.moving_line(was, edited, now, db.gap)
  }

  details
}

// This is for a pipe that was added by mistake. Its history stays saved, though nobody can open it.
export mutation remove(user: User, edit db: State, id: Text, seen: Seen<Details>) {
  found = access.pipe_to_work_on(db, user, id)
  seen.check_unchanged(found.details)

  // This comes first, or the crew might remove the defects, and lapse an agreement, for nothing.
  if db.was_ever_agreed(id) {
    fail calls.invalid(
      "A homeowner has agreed to a repair on this pipe before, so it can't be removed. Its history is the record of that."
    )
  }

  if not found.defects.is_empty() or not found.repairs.is_empty() {
    fail calls.invalid("A pipe that has defects or finished digs can't be removed.")
  }

  db.pipes.remove(id)
}

fn check_details(db: State, id: Str, was: Details?, details: Details) {
  if details.county_line > details.length {
    fail calls.invalid("The pipe is only {details.length} ft long.", field: "county_line")
  }

  // An earlier release may have saved two pipes for one house, and both can still be edited.
  // `PipeIndexes` in state.stet says how this fits with the other two checks of an address.
  if was?.address == details.address { return }
  if db.pipes
      .all_with_key(it => it.address, details.address_key())
      .keys()
      .any(other => other != id) {
    fail calls.invalid("That address already has a pipe.", field: "address")
  }
}
