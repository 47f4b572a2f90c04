// Issuing bills.
import server/private_rows { Private }
import ./ledger { Bill, Charge, Ledger }
import ./pipe { Repair }
import ./state { State }

const time_to_pay = 720h

// Returns the bill's number, or none if the dig had no charge.
pub fn issue(edit db: State, charge: Charge, address: Str, repair: Repair, now: Moment) -> Int? {
  agreement = try repair.agreement
  bill = Bill {
    number: db.bills.size() + 1,
    address,
    feet: agreement.feet,
    rate: agreement.rate,
    amount: agreement.price(),
    issued_at: now,
    due: now + time_to_pay,
  }

  db.bills.insert(charge, Private("{repair.homeowner}", Ledger { bill }))
  bill.number
}
