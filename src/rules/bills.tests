import ../billing
import ../pipe { sample_details }

const anns_charge: Charge = ("1", 1)

fn edit_ledger(edit db: State, to: Str = "ann", make_edit: fn(edit Ledger)) {
  var ledger = ledger_in(db.bills.get(anns_charge)) else panic("she has a bill")
  make_edit(edit ledger)
  db.bills.put(anns_charge, Private("{to}@example.com", ledger))
}

fn issue_and(tamper: fn(edit State)) -> Text {
  verdict("cruz", :crew, db => {
    db.pipes.put("1", Private("ann@example.com", charged_pipe()))
    db.history.insert(("1", 1), line_of(:finished(anns_dig, 740)))
    issue_bills(edit db, charged_pipe())
    tamper(edit db)
  })
}

test "each new charge gets a bill" {
  expect issue_and(_ => {}) == allowed
  expect issue_and(db => db.bills.remove(anns_charge)) == "each new charge gets a bill"
}

test "a bill is for a charge, to the address that agreed" {
  rule = "a bill is for a charge, to the address that agreed"
  expect issue_and(db => edit_ledger(edit db, to: "bo", _ => {})) == rule
  expect issue_and(db => edit_ledger(edit db, it => it.bill.amount = 739.99)) == rule
  expect issue_and(db => edit_ledger(edit db, it => it.bill.rate = 200)) == rule
  expect issue_and(db => edit_ledger(edit db, it => it.bill.feet = anns_dig)) == rule

  // These are the county's dig, one that isn't finished, and one on no pipe.
  other: Charge = each(("1", 0), ("1", 2), ("2", 1))
  billing_twice = issue_and(db => {
    _ = billing.issue(edit db, other, "12 ann Lane", charged_pipe().repairs[1], Moment.epoch())
  })

  expect billing_twice == rule
}

test "a new bill has the next number and its pipe's address, and is due in 30 days" {
  rule = "a new bill has the next number and its pipe's address, and is due in 30 days"
  for number in [0, 2] {
    expect issue_and(db => edit_ledger(edit db, it => it.bill.number = number)) == rule
  }

  expect issue_and(db => edit_ledger(edit db, it => it.bill.address = "1 Oak St")) == rule
  expect issue_and(db => edit_ledger(edit db, it => it.bill.issued_at += 1s)) == rule
  expect issue_and(db => edit_ledger(edit db, it => it.bill.due += 1s)) == rule
}

fn bill_verdict(user_id: Str, role: Role, make_edit: fn(edit Ledger)) -> Text {
  verdict(user_id, role, charged_pipe(), db => edit_ledger(edit db, make_edit))
}

test "no bill is changed or removed" {
  rule = "no bill or entry is changed or removed"
  expect bill_verdict("al", :admin, it => it.bill.due += 24h) == rule
  expect verdict("al", :admin, charged_pipe(), db => db.bills.remove(anns_charge)) == rule
  expect verdict("al", :admin, charged_pipe(), db => edit_ledger(edit db, to: "bo", _ => {}))
    == rule
}

fn made_by(user_id: Str, action: Action) -> Entry {
  Entry { action, reason: "check 1", at: Moment.epoch(), author_id: user_id }
}

fn entering(user_id: Str, role: Role, actions: [Action]) -> Text {
  bill_verdict(
    user_id,
    role,
    it => it.entries.extend(actions.map(action => made_by(user_id, action))),
  )
}

// Has an admin edit a bill that has had a payment of $40, and its reminder.
fn later_verdict(make_edit: fn(edit Ledger)) -> Text {
  var before = State {}
  issue_bills(edit before, charged_pipe())
  edit_ledger(
    edit before,
    it => (it.entries, it.is_reminded) = ([made_by("al", :payment(40))], true),
  )
  verdict_on(before, "al", :admin, db => edit_ledger(edit db, make_edit))
}

test "no entry is changed or removed" {
  left: List<Entry> = each([], [made_by("al", :payment(41))], [made_by("cruz", :payment(40))])
  expect later_verdict(it => it.entries = copy left) == "no bill or entry is changed or removed"
}

test "an entry says who made it and when" {
  rule = "an entry says who made it and when"
  fair = made_by("cruz", :payment(40))
  forged = each(made_by("al", :payment(40)), Entry { ..fair, at: fair.at + 1s })
  expect bill_verdict("cruz", :crew, it => it.entries.push(copy forged)) == rule
}

test "an entry has a reference or a reason that can be seen" {
  rule = "an entry has a reference or a reason that can be seen"
  blank = Entry { ..made_by("cruz", :payment(40)), reason: each("", "\u{2800}") }
  expect bill_verdict("cruz", :crew, it => it.entries.push(copy blank)) == rule
}

test "only the crew record payments and only admins adjust, never on their own" {
  rule = "only the crew record payments and only admins adjust, never on their own"
  expect entering("cruz", :crew, [:payment(40)]) == allowed
  expect entering("al", :admin, [:payment(40), :waiver(1), :reversal(0)]) == allowed
  expect entering("mal", :homeowner, [:payment(40)]) == rule
  expect entering("cruz", :crew, [:waiver(40)]) == rule
  expect entering("cruz", :crew, [:payment(40), :reversal(0)]) == rule

  // Al has bought Ann's pipe.
  (sold, who) = (Pipe { ..charged_pipe(), details: sample_details("al") }, each("ann", "al"))
  paying = verdict(who, :admin, sold, db => {
    edit_ledger(edit db, it => it.entries.push(made_by(who, :payment(40))))
  })

  expect paying == rule
}

test "only a payment or a waiver is reversed, and only once" {
  rule = "only a payment or a waiver is reversed, and only once"
  expect entering("al", :admin, [:payment(40), :reversal(0), :reversal(each(-1, 0, 1, 2, 3))])
    == rule
}

test "a balance never goes below $0" {
  rule = "a balance never goes below $0"
  expect entering("al", :admin, [:payment(700), :waiver(40)]) == allowed
  expect entering("al", :admin, [:payment(700), :waiver(40.01)]) == rule
  expect entering("al", :admin, [:payment(700), :reversal(0), :payment(740)]) == allowed
}

test "a bill's reminder is never due again" {
  expect later_verdict(it => it.is_reminded = false) == "a bill's reminder is never due again"
}
