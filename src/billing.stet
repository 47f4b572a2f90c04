// Issuing bills.
import server/private_rows { Private }
import ./ledger { Bill, Charge, Ledger }
import ./pipe { Repair }
import ./state { State }

const time_to_pay = 720h

// Returns the bill's number, or none if the dig had no charge.
pub fn issue(edit db: State, charge: Charge, address: Str, repair: Repair, now: Moment) -> Int? {
  claim db.bills.differs_only_at(old db.bills, charge)
  claim (result is none) == (repair.agreement is none)
  claim if result is none {
    identical(db.bills, old db.bills)
  } else {
    db.bills.size() == (old db).bills.size() + 1 and result == db.ledger(charge)?.bill.number
  }

  claim if result is not none and is_finished_dig(db, charge, address, repair) {
    state.is_newly_issued(charge, old db, db, now)
  }

  claim if result is not none {
    (old db).bills.row(charge) is none and db.bills.row(charge) is not none
  }

  agreement = try repair.agreement
  bill = Bill {
    number: db.bills.size() + 1,
    address,
    feet: agreement.feet,
    rate: agreement.rate,
    amount: agreement.price(),
    issued_at: now,
    due: now + time_to_pay,
  }

  db.bills.insert(charge, Private("{repair.homeowner}", Ledger { bill }))
  bill.number
}

pub spec fn is_finished_dig(db: State, charge: Charge, address: Str, repair: Repair) -> Bool {
  db.pipe(charge.0) is some(pipe)
    and pipe.details.address == address
    and pipe.repairs.get(charge.1) == repair
}
