// Who may see and do what. Queries and mutations get their rows from these functions, and don't
// test the user themselves.
import calls
import server/backend { User }
import server/private_rows { Private }
import ./ledger { Action, Charge, Ledger }
import ./pipe { Details, Pipe }
import ./roles { Role }
import ./state { HistoryLine, State, TermsChange }

pub fn is_crew(user: User) -> Bool { user.role >= Role.crew.rank() }
pub fn is_admin(user: User) -> Bool { user.role >= Role.admin.rank() }

pub fn check_is_admin(user: User) {
  if not is_admin(user) {
    fail calls.forbidden("Only an admin can set the gap, the rate and the minimum.")
  }
}

// The log's lines by their positions, with the newest first.
pub fn terms_log(db: State, user: User) -> Map<Int, TermsChange> {
  claim succeeds == (user.role >= Role.admin.rank())

  check_is_admin(user)
  db.terms_log.all().reversed().to_map()
}

fn has_email(db: State, user: User, email: Str) -> Bool {
  db.people.get(user.id) is some(person) and person.email == email
}

pub fn is_homeowner(db: State, user: User, details: Details) -> Bool {
  has_email(db, user, "{details.owner_email}")
}

// This is the only way for a query or a mutation to look inside a pipe.
pub fn open(db: State, user: User, stored: Private<Pipe>) -> Pipe? {
  // A pipe opens for its homeowner and for the crew, and for nobody else.
  claim (result is not none)
    == (db.people.get(user.id)?.email == stored.owner or user.role >= Role.crew.rank())

  if not is_crew(user) and not has_email(db, user, stored.owner) { return none }
  stored.read(private_rows.read_as(stored.owner))
}

// The pipe that has this id, if there is one and the user may see it. This doesn't call `open`, so
// a slip there can't change it.
pub spec fn visible(db: State, user: User, id: Str) -> Pipe? {
  stored = try db.pipes.row(id)
  is_theirs = db.people.row(user.id)?.email == stored.owner
  if is_theirs or user.role >= Role.crew.rank() { db.pipe(id) } else { none }
}

// A stranger is told the same as if there were no such pipe.
pub fn pipe(db: State, user: User, id: Str) -> Pipe {
  claim if succeeds { visible(db, user, id) == result } else { visible(db, user, id) is none }

  if db.pipes.get(id) is some(stored) and open(db, user, stored) is some(found) { return found }
  fail calls.not_found("We can't find that pipe under your email address.")
}

// The pipes that the user may see, by id.
pub fn pipes(db: State, user: User) -> Map<Text, Pipe> {
  claim every id: Text { result.get(id) == visible(db, user, id) }

  if is_crew(user) { open_each(db, user, db.pipes.all().keys()) } else { own_pipes(db, user) }
}

pub fn own_pipes(db: State, user: User) -> Map<Text, Pipe> {
  claim every id: Text {
    is_theirs = db.pipes.row(id)?.owner == db.people.row(user.id)?.email
    result.get(id) == if is_theirs { db.pipe(id) } else { none }
  }

  email = db.people.get(user.id)?.email else return Map()
  open_each(db, user, db.pipes.all_with_key(it => it.owner, email).keys())
}

fn open_each(db: State, user: User, ids: [Text]) -> Map<Text, Pipe> {
  claim every id: Text {
    result.get(id) == if ids.has(id) { visible(db, user, id) } else { none }
  }

  var opened = Map<Text, Pipe>()
  for id in ids {
    if db.pipes.get(id) is some(stored) and open(db, user, stored) is some(found) {
      opened[id] = found
    }
  }

  opened
}

// The newest lines of a pipe's history, for those who may see the pipe.
pub fn history(db: State, user: User, id: Str, count: Size) -> List<HistoryLine> {
  claim if succeeds {
    db.pipes.get(id) is some(stored) and open(db, user, stored) is not none
  }

  _ = pipe(db, user, id)
  newest = db.history.all().under(id).reversed().limit(count).values()
  newest.filter_map(stored => copy stored.read(private_rows.read_as(id)))
}

// When the user last withdrew from agreements on this pipe, with the latest first.
pub fn own_withdrawals(db: State, user: User, id: Str, count: Size) -> List<Moment> {
  theirs = db.history.all_by(it => it.withdrawals).under((id, user.id))
  theirs.reversed().limit(count).map(row => row.walk_key().2)
}

// Someone on the crew could otherwise move the county line under their own lawn.
pub fn check_may_work_on(db: State, user: User, details: Details) {
  if not is_crew(user) { fail calls.forbidden("Only the county's crew can do that.") }
  if is_homeowner(db, user, details) {
    fail calls.forbidden("You can't do the crew's work on your own pipe. Ask a colleague.")
  }
}

pub fn pipe_to_work_on(db: State, user: User, id: Str) -> Pipe {
  found = pipe(db, user, id)
  check_may_work_on(db, user, found.details)
  found
}

pub fn pipe_to_answer_for(db: State, user: User, id: Str) -> Pipe {
  found = pipe(db, user, id)
  if is_homeowner(db, user, found.details) { return found }
  fail calls.forbidden("Only the homeowner can answer this offer.")
}

// A bill that the user may see. `to` is the email address that it's addressed to.
pub data OpenBill { charge: Charge, to: Text, ledger: Ledger }

// This is the only way for a query or a mutation to look inside a bill.
pub fn open_bill(db: State, user: User, charge: Charge) -> OpenBill? {
  claim result == visible_bill(db, user, charge)

  stored = try db.bills.get(charge)
  if not has_email(db, user, stored.owner) {
    if not is_crew(user) or has_pipe(db, user, charge.0) { return none }
  }

  ledger = try stored.read(private_rows.read_as(stored.owner))
  OpenBill { charge, to: stored.owner, ledger }
}

fn has_pipe(db: State, user: User, id: Str) -> Bool {
  db.pipes.read(id, stored => has_email(db, user, stored.owner)) == true
}

// A bill opens for the address that it's to, and for the crew unless the pipe is now their own.
pub spec fn visible_bill(db: State, user: User, charge: Charge) -> OpenBill? {
  (to, ledger) = (try db.bills.row(charge)?.owner, try db.ledger(charge))
  email = db.people.row(user.id)?.email
  is_buyer = email is not none and db.pipes.row(charge.0)?.owner == email
  if email == to or (user.role >= Role.crew.rank() and not is_buyer) {
    OpenBill { charge, to, ledger }
  } else {
    none
  }
}

pub fn county_bills(db: State, user: User) -> List<OpenBill> {
  claim succeeds == (user.role >= Role.crew.rank())
  claim if succeeds {
    every found: OpenBill {
      result.has(found) == (visible_bill(db, user, found.charge) == found)
    }
  }

  if not is_crew(user) { fail calls.forbidden("Only the county's crew can do that.") }
  db.bills.all().keys().filter_map(charge => open_bill(db, user, charge))
}

pub fn own_bills(db: State, user: User) -> List<OpenBill> {
  claim every found: OpenBill {
    result.has(found)
      == (visible_bill(db, user, found.charge) == found
        and db.people.row(user.id)?.email == found.to)
  }

  email = db.people.get(user.id)?.email else return []
  charges = db.bills.all_with_key(it => it.owner, email).keys()
  charges.filter_map(charge => open_bill(db, user, charge))
}

// Someone who may not see a bill is told the same as if there were no such number.
pub fn bill(db: State, user: User, number: Int) -> OpenBill {
  claim if succeeds {
    visible_bill(db, user, result.charge) == result and result.ledger.bill.number == number
  } else {
    every charge: Charge { visible_bill(db, user, charge)?.ledger.bill.number != number }
  }

  claim if succeeds {
    every charge: Charge {
      db.ledger(charge)?.bill.number != number or charge == result.charge
    }
  }

  if db.bills.find(it => it.number, number) is some((charge, _))
      and open_bill(db, user, charge) is some(found) {
    return found
  }

  fail calls.not_found("We can't find that bill under your email address.")
}

// Whether the user may record payments on a bill that they can see.
pub fn may_record(db: State, user: User, bill: OpenBill) -> Bool {
  is_crew(user) and not has_email(db, user, bill.to)
}

// The same for waivers and reversals.
pub fn may_adjust(db: State, user: User, bill: OpenBill) -> Bool {
  is_admin(user) and may_record(db, user, bill)
}

pub fn bill_to_enter_on(db: State, user: User, number: Int, action: Action) -> OpenBill {
  found = bill(db, user, number)
  if not may_record(db, user, found) {
    fail calls.forbidden("You can't make an entry on your own bill. The county's crew do that.")
  }

  if action is not :payment(_) and not may_adjust(db, user, found) {
    fail calls.forbidden("Only an admin can waive an amount or reverse an entry.")
  }

  found
}
