// Someone who has an overdue bill gets no more credit. This isn't part of an offer, since the crew
// read those too, and a change to one would stop a withdrawal as out of date.
import calls
import server/backend { Now, User }
import ../share/refusals
import ./access
import ./ledger { Charge }
import ./state { State }

// The number of the user's earliest overdue bill.
export query overdue_bill(user: User, db: State, now: Now) -> Int? {
  earliest_overdue(db, user, now)
}

pub fn check_may_agree(db: State, user: User, now: Moment) {
  claim fails == has_overdue_bill(db, user, now)

  number = earliest_overdue(db, user, now) else return
  fail calls.invalid(refusals.overdue_bill(number))
}

fn earliest_overdue(db: State, user: User, now: Moment) -> Int? {
  claim (result is not none) == has_overdue_bill(db, user, now)

  overdue = access.own_bills(db, user).filter(it => it.ledger.status(now) is :overdue)
  overdue.min_by(it => (it.ledger.bill.due, it.ledger.bill.number))?.ledger.bill.number
}

pub spec fn has_overdue_bill(db: State, user: User, now: Moment) -> Bool {
  opaque

  any charge: Charge {
    db.bills.row(charge)?.owner == db.people.row(user.id)?.email
      and db.ledger(charge) is some(ledger)
      and ledger.is_overdue(now)
  }
}
