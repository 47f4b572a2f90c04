// Issuing bills.
import server/private_rows { Private }
import server/rules
import ./ledger { Bill, Charge, Ledger }
import ./pipe { Repair }
import ./state { State, database }

const time_to_pay = 720h

// Returns the bill's number, or none if the dig had no charge.
pub fn issue(edit db: State, charge: Charge, address: Str, repair: Repair, now: Moment) -> Int? {
  claim db.bills.differs_only_at(old db.bills, charge)
  claim (result is none) == (repair.agreement is none)
  claim if result is none {
    identical(db.bills, old db.bills)
  } else {
    db.bills.size() == (old db).bills.size() + 1 and result == db.ledger(charge)?.bill.number
  }

  claim if result is not none and is_finished_dig(db, charge, address, repair) {
    state.is_newly_issued(charge, old db, db, now)
  }

  claim if result is not none {
    (old db).bills.row(charge) is none and db.bills.row(charge) is not none
  }

  agreement = try repair.agreement
  bill = Bill {
    number: db.bills.size() + 1,
    address,
    feet: agreement.feet,
    rate: agreement.rate,
    amount: agreement.price(),
    issued_at: now,
    due: now + time_to_pay,
  }

  db.bills.insert(charge, Private("{repair.homeowner}", Ledger { bill }))
  bill.number
}

spec fn is_finished_dig(db: State, charge: Charge, address: Str, repair: Repair) -> Bool {
  db.pipe(charge.0) is some(pipe)
    and pipe.details.address == address
    and pipe.repairs.get(charge.1) == repair
}

// Bills the charges from before there were bills. That's one change, so a crash can't leave it half
// done, and a later start finds nothing to do.
pub fn issue_for_earlier_charges() {
  database.change(rules.no_caller(), (db, tx) => catch_up(edit db, tx.now))
}

data Unbilled { charge: Charge, address: Text, repair: Repair }

pub fn catch_up(edit db: State, now: Moment) {
  claim state.only_issues(old db, db, now)
  claim every id: Text { state.has_bills_from(0, id, db.pipe(id), db) }
  claim every id: Text { db.pipe(id) == (old db).as_agreed(id) }

  correct_charges(edit db)
  unbilled = unbilled_charges(db).sorted_by(it => it.repair.at)
  for done, it in unbilled {
    invariant state.only_issues(old db, db, now)
    invariant every billed in unbilled[..done] { db.bills.row(billed.charge) is not none }

    _ = issue(edit db, it.charge, it.address, it.repair, now)
  }
}

fn correct_charges(edit db: State) {
  claim every id: Text { db.pipe(id) == (old db).as_agreed(id) }

  // The proof that agreements stand needs this spelled out.
  claim every id: Text { db.pipe(id)?.answers == (old db).pipe(id)?.answers }

  before = copy db
  for id in before.pipes.all().keys() {
    pipe = before.as_agreed(id) else continue
    corrected = Private(pipe.owner(), pipe)
    if before.pipes.get(id) != corrected { db.pipes.put(id, corrected) }
  }
}

fn unbilled_charges(db: State) -> List<Unbilled> {
  claim every it in result {
    it.repair.agreement is not none and is_finished_dig(db, it.charge, it.address, it.repair)
  }

  claim every charge: Charge {
    if db.pipe(charge.0)?.repairs.get(charge.1)?.agreement is not none
        and db.bills.row(charge) is none {
      any it in result { it.charge == charge }
    }
  }

  db.pipes.all().keys().flat_map(id => unbilled_on(db, id))
}

fn unbilled_on(db: State, id: Str) -> List<Unbilled> {
  claim every it in result {
    it.repair.agreement is not none and is_finished_dig(db, it.charge, it.address, it.repair)
  }

  claim every position: Int {
    if db.pipe(id)?.repairs.get(position)?.agreement is not none
        and db.bills.row((id, position)) is none {
      any it in result { it.charge == (id, position) }
    }
  }

  stored = db.pipes.get(id) else return []
  pipe = stored.read(private_rows.read_as(stored.owner)) else panic("that's its owner")
  var unbilled = List<Unbilled>()
  for position, repair in pipe.repairs {
    if repair.agreement is none or db.bills.has((id, position)) { continue }
    unbilled.push(Unbilled { charge: (id, position), address: pipe.details.address, repair })
  }

  unbilled
}
