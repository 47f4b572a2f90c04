// Someone who has an overdue bill gets no more credit. This isn't part of an offer, since the crew
// read those too, and a change to one would stop a withdrawal as out of date.
import calls
import server/backend { Now, User }
import ../share/refusals
import ./access
import ./ledger { Bill, Charge }
import ./state { State }

// The number of the user's earliest overdue bill.
export query overdue_bill(user: User, db: State, now: Now) -> Int? {
  earliest_overdue(db, user, now)
}

pub fn check_may_agree(db: State, user: User, now: Moment) {
  claim fails == has_overdue_bill(db, user, now)

  number = earliest_overdue(db, user, now) else return
  fail calls.invalid(refusals.overdue_bill(number))
}

fn earliest_overdue(db: State, user: User, now: Moment) -> Int? {
  claim (result is not none) == has_overdue_bill(db, user, now)
  claim if result is some(number) {
    any charge: Charge {
      overdue_on(db, user, charge, now) is some(named)
        and named.number == number
        and every other: Charge {
          if overdue_on(db, user, other, now) is some(bill) {
            (named.due, named.number) <= (bill.due, bill.number)
          }
        }
    }
  }

  own = access.own_bills(db, user)
  prove every charge: Charge {
    if overdue_on(db, user, charge, now) is some(bill) {
      access.visible_bill(db, user, charge) is some(found)
        and own.has(found)
        and found.ledger.is_overdue(now)
        and found.ledger.bill == bill
    }
  }

  overdue = own.filter(it => it.ledger.status(now) is :overdue)
  overdue.min_by(it => (it.ledger.bill.due, it.ledger.bill.number))?.ledger.bill.number
}

pub spec fn has_overdue_bill(db: State, user: User, now: Moment) -> Bool {
  opaque

  any charge: Charge { overdue_on(db, user, charge, now) is not none }
}

// The charge's bill, if it's addressed to the user and is overdue.
spec fn overdue_on(db: State, user: User, charge: Charge, now: Moment) -> Bill? {
  ledger = try db.ledger(charge)
  is_theirs = db.bills.row(charge)?.owner == db.people.row(user.id)?.email
  if is_theirs and ledger.is_overdue(now) { ledger.bill } else { none }
}
