// Issuing bills.
import server/private_rows { Private }
import server/rules
import ./ledger { Bill, Charge, Ledger }
import ./pipe { Repair }
import ./state { State, database }

const time_to_pay = 720h

// Returns the bill's number, or none if the dig had no charge.
pub fn issue(edit db: State, charge: Charge, address: Str, repair: Repair, now: Moment) -> Int? {
  agreement = try repair.agreement
  bill = Bill {
    number: db.bills.size() + 1,
    address,
    feet: agreement.feet,
    rate: agreement.rate,
    amount: agreement.price(),
    issued_at: now,
    due: now + time_to_pay,
  }

  db.bills.insert(charge, Private("{repair.homeowner}", Ledger { bill }))
  bill.number
}

// Bills the charges from before there were bills. That's one change, so a crash can't leave it half
// done, and a later start finds nothing to do.
pub fn issue_for_earlier_charges() {
  database.change(rules.no_caller(), (db, tx) => catch_up(edit db, tx.now))
}

data Unbilled { charge: Charge, address: Text, repair: Repair }

pub fn catch_up(edit db: State, now: Moment) {
  var unbilled = List<Unbilled>()
  for (id, stored) in db.pipes.all().to_list() {
    pipe = stored.read(private_rows.read_as(stored.owner)) else panic("that's its owner")
    for position, repair in pipe.repairs {
      if repair.agreement is none or db.bills.has((id, position)) { continue }
      unbilled.push(Unbilled { charge: (id, position), address: pipe.details.address, repair })
    }
  }

  unbilled.sort_by(it => it.repair.at)
  for it in unbilled { _ = issue(edit db, it.charge, it.address, it.repair, now) }
}
