// Making an entry on a bill. Each mutation takes the revision that was on the screen, since a
// colleague may have entered the same check.
import calls { Seen }
import server/backend { Tx, User }
import server/private_rows { Private }
import ../share/reasons { Reason }
import ./access
import ./bills { Revision }
import ./ledger { Action, Amount, Entry }
import ./notices
import ./state { State }

export mutation pay(
  user: User,
  edit db: State,
  edit tx: Tx,
  number: Int,
  seen: Seen<Revision>,
  amount: Amount,
  reason: Reason,
) {
  enter(user, edit db, edit tx, number, seen, :payment(amount), reason)
}

export mutation waive(
  user: User,
  edit db: State,
  edit tx: Tx,
  number: Int,
  seen: Seen<Revision>,
  amount: Amount,
  reason: Reason,
) {
  enter(user, edit db, edit tx, number, seen, :waiver(amount), reason)
}

export mutation undo(
  user: User,
  edit db: State,
  edit tx: Tx,
  number: Int,
  seen: Seen<Revision>,
  position: Int,
  reason: Reason,
) {
  enter(user, edit db, edit tx, number, seen, :reversal(position), reason)
}

const has_changed = "This bill has changed since you saw it. Look it over, and try again."

fn enter(
  user: User,
  edit db: State,
  edit tx: Tx,
  number: Int,
  seen: Seen<Revision>,
  action: Action,
  reason: Reason,
) {
  var found = access.bill_to_enter_on(db, user, number, action)
  seen.check_unchanged(Revision(found.ledger), message: has_changed)
  found.ledger.enter(Entry { action, reason, at: tx.now, author_id: tx.user_id })
  db.bills.put(found.charge, Private(found.to, found.ledger))
  notices.queue_for_bill(edit tx, found.charge.0, found.to, number, :entered(action))
}
