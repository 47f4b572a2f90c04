// What the crew record as they inspect a pipe.
import server/backend { Tx, User }
import ../share/defects { Finding }
import ./access
import ./events { Event }
import ./saving
import ./state { State }

export mutation record(user: User, edit db: State, edit tx: Tx, id: Text, finding: Finding) {
  var pipe = access.pipe_to_work_on(db, user, id)
  var events: List<Event> = [:found(finding)]
  if pipe.stage is :closed { events.push(:reopened) }
  pipe.record(finding)
  extended = pipe.extend_agreements(db.gap)
  events.extend(extended.map(answer => Event.extended(answer.feet, answer.price())))
  saving.save(edit db, edit tx, id, pipe, events)
}

// A defect is never edited, so its number says all that the crew saw.
export mutation remove(user: User, edit db: State, edit tx: Tx, id: Text, number: Int) {
  var pipe = access.pipe_to_work_on(db, user, id)
  finding = pipe.remove_defect(number)
  saving.save(edit db, edit tx, id, pipe, [:removed(finding)])
}
