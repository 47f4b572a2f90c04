// Making an entry on a bill. Each mutation takes the revision that was on the screen, since a
// colleague may have entered the same check.
import calls { Seen }
import server/backend { Tx, User }
import server/private_rows { Private }
import ../share/reasons { Reason }
import ./access
import ./bills { Revision }
import ./ledger { Action, Amount, Charge, Entry }
import ./notices
import ./roles { Role }
import ./state { State }

export mutation pay(
  user: User,
  edit db: State,
  edit tx: Tx,
  number: Int,
  seen: Seen<Revision>,
  amount: Amount,
  reason: Reason,
) {
  spec entry = Entry { action: :payment(amount), reason, at: old tx.now, author_id: old tx.user_id }

  claim succeeds == is_acceptable(old db, user, number, seen.value, entry.action)
  claim if succeeds {
    has_entered(old db, db, user, number, seen.value, entry)
  } else {
    identical(db, old db)
  }

  enter(user, edit db, edit tx, number, seen, :payment(amount), reason)
}

export mutation waive(
  user: User,
  edit db: State,
  edit tx: Tx,
  number: Int,
  seen: Seen<Revision>,
  amount: Amount,
  reason: Reason,
) {
  spec entry = Entry { action: :waiver(amount), reason, at: old tx.now, author_id: old tx.user_id }

  claim succeeds == is_acceptable(old db, user, number, seen.value, entry.action)
  claim if succeeds {
    has_entered(old db, db, user, number, seen.value, entry)
  } else {
    identical(db, old db)
  }

  enter(user, edit db, edit tx, number, seen, :waiver(amount), reason)
}

export mutation undo(
  user: User,
  edit db: State,
  edit tx: Tx,
  number: Int,
  seen: Seen<Revision>,
  position: Int,
  reason: Reason,
) {
  spec entry = Entry {
    action: :reversal(position),
    reason,
    at: old tx.now,
    author_id: old tx.user_id,
  }

  claim succeeds == is_acceptable(old db, user, number, seen.value, entry.action)
  claim if succeeds {
    has_entered(old db, db, user, number, seen.value, entry)
  } else {
    identical(db, old db)
  }

  enter(user, edit db, edit tx, number, seen, :reversal(position), reason)
}

const has_changed = "This bill has changed since you saw it. Look it over, and try again."

fn enter(
  user: User,
  edit db: State,
  edit tx: Tx,
  number: Int,
  seen: Seen<Revision>,
  action: Action,
  reason: Reason,
) {
  spec entry = Entry { action, reason, at: old tx.now, author_id: old tx.user_id }

  claim succeeds == is_acceptable(old db, user, number, seen.value, entry.action)
  claim if succeeds {
    has_entered(old db, db, user, number, seen.value, entry)
  } else {
    identical(db, old db)
  }

  var found = access.bill_to_enter_on(db, user, number, action)
  spec charge = found.charge
  seen.check_unchanged(Revision(found.ledger), message: has_changed)
  found.ledger.enter(Entry { action, reason, at: tx.now, author_id: tx.user_id })
  db.bills.put(found.charge, Private(found.to, found.ledger))
  notices.queue_for_bill(edit tx, found.charge.0, found.to, number, :entered(action))

  prove is_acceptable_on(old db, user, charge, number, seen.value, action)
  prove has_gained(old db, db, charge, entry)
}

// There's a bill on which the user may make this entry.
spec fn is_acceptable(db: State, user: User, number: Int, seen: Revision, action: Action) -> Bool {
  any charge: Charge { is_acceptable_on(db, user, charge, number, seen, action) }
}

// The user may see this bill and doesn't owe it, has the role for the action, and has seen all of
// its entries. The action is within the limits.
spec fn is_acceptable_on(
  db: State,
  user: User,
  charge: Charge,
  number: Int,
  seen: Revision,
  action: Action,
) -> Bool {
  found = access.visible_bill(db, user, charge) else return false
  least: Role = if action is :payment(_) { :crew } else { :admin }
  found.ledger.bill.number == number
    and db.people.row(user.id)?.email != found.to
    and user.role >= least.rank()
    and seen.entries == found.ledger.entries.size
    and found.ledger.allows(action)
}

spec fn has_entered(
  before: State,
  after: State,
  user: User,
  number: Int,
  seen: Revision,
  entry: Entry,
) -> Bool {
  any charge: Charge {
    is_acceptable_on(before, user, charge, number, seen, entry.action)
      and has_gained(before, after, charge, entry)
  }
}

// This bill has gained the entry, and no other bill has changed.
spec fn has_gained(before: State, after: State, charge: Charge, entry: Entry) -> Bool {
  (some(was), some(now)) = (before.ledger(charge), after.ledger(charge)) else return false
  after.bills.differs_only_at(before.bills, charge)
    and after.bills.row(charge)?.owner == before.bills.row(charge)?.owner
    and (now.bill, now.is_reminded) == (was.bill, was.is_reminded)
    and now.entries == was.entries + [entry]
    and if was.cents_owed() >= 0 { now.cents_owed() >= 0 }
}
