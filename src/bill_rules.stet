// The tests behind the rules for bills in `State.rules`.
part of state

// A bill is saved under its charge's key, so no charge can have two.
fn bills_new_charges(id: Str, was: Pipe?, now: Pipe?, after: State) -> Bool {
  claim result == has_bills_from(was?.repairs.size else 0, id, now, after)

  pipe = now else return true
  for position in (was?.repairs.size else 0)..pipe.repairs.size {
    if pipe.repairs[position].agreement is not none and not after.bills.has((id, position)) {
      return false
    }
  }

  true
}

// The bill is for a finished dig's agreement, and is addressed to whoever made that.
fn is_for_charge(row: Private<Ledger>?, charge: Charge, pipe: Pipe?) -> Bool {
  bill = ledger_in(row)?.bill else return true
  repair = pipe?.repairs.get(charge.1) else return false
  agreement = repair.agreement else return false
  row?.owner == "{repair.homeowner}"
    and (bill.feet, bill.rate, bill.amount) == (agreement.feet, agreement.rate, agreement.price())
}

// The index refuses a number that's in use, so this leaves no gaps.
fn is_issued_now(bill: Bill, charge: Charge, before: State, after: State, now: Moment) -> Bool {
  before.bills.size() < bill.number <= after.bills.size()
    and inside(after.pipes.get(charge.0))?.details.address == bill.address
    and bill.issued_at == now
    and bill.due == now + 24h * 30
}

fn keeps_bill(was: Private<Ledger>?, now: Private<Ledger>?) -> Bool {
  earlier = ledger_in(was) else return true
  later = ledger_in(now) else return false
  now?.owner == was?.owner
    and later.bill == earlier.bill
    and later.entries.size >= earlier.entries.size
    and later.entries[..earlier.entries.size] == earlier.entries
}

// The entries that a change has added to a bill.
fn new_entries(was: Private<Ledger>?, now: Private<Ledger>?) -> List<Entry> {
  entries = ledger_in(now)?.entries else return []
  entries[min(ledger_in(was)?.entries.size else 0, entries.size)..]
}

// Whoever has the pipe now either owes this bill, or may not see it.
fn may_enter(author: Author, is_admin: Bool, action: Action, charge: Charge, db: State) -> Bool {
  has_role = if action is :payment(_) { author.is_crew } else { is_admin }
  email = author.email else return has_role
  has_role and db.bills.get(charge)?.owner != email and db.pipes.get(charge.0)?.owner != email
}

fn reverses_fairly(was: Private<Ledger>?, now: Private<Ledger>?) -> Bool {
  entries = ledger_in(now)?.entries else return true
  for position in (ledger_in(was)?.entries.size else 0)..entries.size {
    :reversal(target) = entries[position].action else continue
    if not 0 <= target < position or entries[target].action is :reversal(_) { return false }
    if entries[..position].any(earlier => earlier.action == :reversal(target)) { return false }
  }

  true
}

fn is_overpaid(row: Private<Ledger>?) -> Bool {
  claim result == (ledger_in(row) is some(saved) and saved.cents_owed() < 0)

  ledger_in(row) is some(found) and found.balance() < 0
}

fn ledger_in(row: Private<Ledger>?) -> Ledger? {
  stored = try row
  stored.read(private_rows.read_as(stored.owner))
}
