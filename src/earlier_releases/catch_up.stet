// What each start does for the charges that were saved before there were bills. It puts each under
// the address that agreed to it (who_agreed.stet), and then issues its bill.
import server/private_rows { Private }
import server/rules
import ../billing { is_finished_dig }
import ../ledger { Charge }
import ../pipe { Repair }
import ../state { State, database }

// This is one change, so a crash can't leave it half done, and a later start finds nothing to do.
pub fn run() {
  database.change(rules.no_caller(), (db, tx) => bill_earlier_charges(edit db, tx.now))
}

data Unbilled { charge: Charge, address: Text, repair: Repair }

pub fn bill_earlier_charges(edit db: State, now: Moment) {
  claim state.only_issues(old db, db, now)
  claim every id: Text { state.has_bills_from(0, id, db.pipe(id), db) }
  claim every id: Text { db.pipe(id) == (old db).as_agreed(id) }

  correct_charges(edit db)
  unbilled = unbilled_charges(db).sorted_by(it => it.repair.at)
  for done, it in unbilled {
    invariant state.only_issues(old db, db, now)
    invariant every billed in unbilled[..done] { db.bills.row(billed.charge) is not none }

    _ = billing.issue(edit db, it.charge, it.address, it.repair, now)
  }
}

fn correct_charges(edit db: State) {
  claim every id: Text { db.pipe(id) == (old db).as_agreed(id) }

  // The proof that agreements stand needs this spelled out.
  claim every id: Text { db.pipe(id)?.answers == (old db).pipe(id)?.answers }

  before = copy db
  for id in before.pipes.all().keys() {
    pipe = before.as_agreed(id) else continue
    corrected = Private(pipe.owner(), pipe)
    if before.pipes.get(id) != corrected { db.pipes.put(id, corrected) }
  }
}

fn unbilled_charges(db: State) -> List<Unbilled> {
  claim every it in result {
    it.repair.agreement is not none and is_finished_dig(db, it.charge, it.address, it.repair)
  }

  claim every charge: Charge {
    if db.pipe(charge.0)?.repairs.get(charge.1)?.agreement is not none
        and db.bills.row(charge) is none {
      any it in result { it.charge == charge }
    }
  }

  db.pipes.all().keys().flat_map(id => unbilled_on(db, id))
}

fn unbilled_on(db: State, id: Str) -> List<Unbilled> {
  claim every it in result {
    it.repair.agreement is not none and is_finished_dig(db, it.charge, it.address, it.repair)
  }

  claim every position: Int {
    if db.pipe(id)?.repairs.get(position)?.agreement is not none
        and db.bills.row((id, position)) is none {
      any it in result { it.charge == (id, position) }
    }
  }

  stored = db.pipes.get(id) else return []
  pipe = stored.read(private_rows.read_as(stored.owner)) else panic("that's its owner")
  var unbilled = List<Unbilled>()
  for position, repair in pipe.repairs {
    if repair.agreement is none or db.bills.has((id, position)) { continue }
    unbilled.push(Unbilled { charge: (id, position), address: pipe.details.address, repair })
  }

  unbilled
}
