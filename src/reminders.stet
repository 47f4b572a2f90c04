// Each bill's one reminder.
import server/backend { Tx }
import server/jobs
import server/private_rows { Private }
import ./ledger { Charge }
import ./notices
import ./state { State, database }

// Queues reminders as they come due, until the server stops.
pub fn queue_when_due() {
  jobs.when_due(database, db => db.bills.times(it => it.reminder), remind)
}

pub fn remind(edit db: State, edit tx: Tx, charge: Charge) {
  stored = db.bills.get(charge) else panic("a bill is never removed")
  var ledger = copy (stored.read(private_rows.read_as(stored.owner)) else panic("that's its owner"))
  ledger.is_reminded = true
  notices.queue_for_bill(edit tx, charge.0, stored.owner, ledger.bill.number, :overdue)
  db.bills.put(charge, Private(stored.owner, ledger))
}
