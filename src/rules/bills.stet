// The rules for bills and their entries.
part of state

fn guard_bills(before: State, after: State, author: Author, edit tx: saved_state.Tx) {
  spec starts_valid = before.is_valid() and not tx.skips_proof
  State { pipes, bills, .. } = after
  is_admin = tx.role >= Role.admin.rank()

  are_billed = pipes.all_changes(before.pipes, (id, was, now) => {
    bills_new_charges(id, inside(was), inside(now), after)
  })

  tx.guard_rule("each new charge gets a bill", are_billed)
  proved require if starts_valid { are_billed }

  bills_stay = bills.all_changes(before.bills, (_, was, now) => keeps_bill(was, now))
  tx.guard_rule("no bill or entry is changed or removed", bills_stay)
  proved require if starts_valid { bills_stay }

  are_charges = bills.all_changes(before.bills, (charge, was, now) => {
    was is not none or is_for_charge(now, charge, inside(pipes.get(charge.0)))
  })

  tx.guard_rule("a bill is for a charge, to the address that agreed", are_charges)
  proved require if starts_valid { are_charges }

  are_issued = bills.all_changes(before.bills, (charge, was, now) => {
    (none, some(issued)) = (was, ledger_in(now)) else return true
    is_issued_now(issued.bill, charge, before, after, tx.now)
  })

  tx.guard_rule(
    "a new bill has the next number and its pipe's address, and is due in 30 days",
    are_issued,
  )
  proved require if starts_valid { are_issued }

  are_signed = bills.all_changes(before.bills, (_, was, now) => {
    new_entries(was, now).all(entry => entry.author_id == tx.user_id and entry.at == tx.now)
  })

  tx.guard_rule("an entry says who made it and when", are_signed)
  proved require if starts_valid { are_signed }

  have_reasons = bills.all_changes(before.bills, (_, was, now) => {
    new_entries(was, now).all(entry => Reason.of(entry.reason) is not none)
  })

  tx.guard_rule("an entry has a reference or a reason that can be seen", have_reasons)
  proved require if starts_valid { have_reasons }

  by_others = bills.all_changes(before.bills, (charge, was, now) => {
    new_entries(was, now).all(entry => is_authorized(author, is_admin, entry.action, charge, after))
  })

  tx.guard_rule(
    "only the crew record payments and only admins adjust, never on their own",
    by_others,
  )
  proved require if starts_valid { by_others }

  once_each = bills.all_changes(before.bills, (_, was, now) => reverses_fairly(was, now))
  tx.guard_rule("only a payment or a waiver is reversed, and only once", once_each)
  proved require if starts_valid { once_each }

  are_in_range =
    bills.all_changes(before.bills, (_, was, now) => is_overpaid(was) or not is_overpaid(now))
  tx.guard_rule("a balance never goes below $0", are_in_range)
  proved require if starts_valid { are_in_range }

  stay_reminded = bills.all_changes(before.bills, (_, was, now) => {
    ledger_in(was)?.is_reminded != true or ledger_in(now)?.is_reminded == true
  })

  tx.guard_rule("a bill's reminder is never due again", stay_reminded)
  proved require if starts_valid { stay_reminded }
}

// A bill is saved under its charge's key, so no charge can have two.
fn bills_new_charges(id: Str, was: Pipe?, now: Pipe?, after: State) -> Bool {
  claim result == has_bills_from(was?.repairs.size else 0, id, now, after)

  pipe = now else return true
  for position in (was?.repairs.size else 0)..pipe.repairs.size {
    if pipe.repairs[position].agreement is not none and not after.bills.has((id, position)) {
      return false
    }
  }

  true
}

// The bill is for a finished dig's agreement, and is addressed to whoever made that.
fn is_for_charge(row: Private<Ledger>?, charge: Charge, pipe: Pipe?) -> Bool {
  bill = ledger_in(row)?.bill else return true
  repair = pipe?.repairs.get(charge.1) else return false
  agreement = repair.agreement else return false
  row?.owner == "{repair.homeowner}"
    and (bill.feet, bill.rate, bill.amount) == (agreement.feet, agreement.rate, agreement.price())
}

// The index refuses a number that's in use, so this leaves no gaps.
fn is_issued_now(bill: Bill, charge: Charge, before: State, after: State, now: Moment) -> Bool {
  before.bills.size() < bill.number <= after.bills.size()
    and inside(after.pipes.get(charge.0))?.details.address == bill.address
    and bill.issued_at == now
    and bill.due == now + 24h * 30
}

fn keeps_bill(was: Private<Ledger>?, now: Private<Ledger>?) -> Bool {
  earlier = ledger_in(was) else return true
  later = ledger_in(now) else return false
  now?.owner == was?.owner
    and later.bill == earlier.bill
    and later.entries.size >= earlier.entries.size
    and later.entries[..earlier.entries.size] == earlier.entries
}

// The entries that a change has added to a bill.
fn new_entries(was: Private<Ledger>?, now: Private<Ledger>?) -> List<Entry> {
  entries = ledger_in(now)?.entries else return []
  entries[min(ledger_in(was)?.entries.size else 0, entries.size)..]
}

// The author has the role for this action, and neither the bill nor its pipe is theirs. Whoever has
// the pipe now either owes this bill, or may not see it.
fn is_authorized(
  author: Author,
  is_admin: Bool,
  action: Action,
  charge: Charge,
  db: State,
) -> Bool {
  has_role = if action is :payment(_) { author.is_crew } else { is_admin }
  email = author.email else return has_role
  has_role and db.bills.get(charge)?.owner != email and db.pipes.get(charge.0)?.owner != email
}

fn reverses_fairly(was: Private<Ledger>?, now: Private<Ledger>?) -> Bool {
  entries = ledger_in(now)?.entries else return true
  for position in (ledger_in(was)?.entries.size else 0)..entries.size {
    :reversal(target) = entries[position].action else continue
    if not 0 <= target < position or entries[target].action is :reversal(_) { return false }
    if entries[..position].any(earlier => earlier.action == :reversal(target)) { return false }
  }

  true
}

fn is_overpaid(row: Private<Ledger>?) -> Bool {
  claim result == (ledger_in(row) is some(saved) and saved.cents_owed() < 0)

  ledger_in(row) is some(found) and found.balance() < 0
}

fn ledger_in(row: Private<Ledger>?) -> Ledger? {
  stored = try row
  stored.read(private_rows.read_as(stored.owner))
}
