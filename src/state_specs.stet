// The words that claims use for the State and its changes. None of this is compiled.
part of state

// The saved pipe that has this id, whoever is asking. Only a claim can call this.
pub spec fn State.pipe(self, id: Str) -> Pipe? { inside(@pipes.row(id)) }

// The same for a charge's bill.
pub spec fn State.ledger(self, charge: Charge) -> Ledger? { ledger_in(@bills.row(charge)) }

// With `is_recorded`, this is all that `State.rules` asks of a change to one pipe. A mutation
// claims both if it's too long for the rules' proofs to follow, and `only_issues` if it bills.
pub spec fn keeps_rules(before: State, after: State, user: User, id: Str) -> Bool {
  change = PipeChange { was: before.pipe(id), now: after.pipe(id) }
  is_allowed =
    fair_changes.keeps_pipe_rules(change, before.author(user.id, user.role), before.terms())
  is_unchanged = identical(after.pipes.row(id), before.pipes.row(id))
  after.has_history_of(before)
    and after.pipes.differs_only_at(before.pipes, id)
    and after.pipes.row(id) is not none
    and has_bills_from(change.was?.repairs.size else 0, id, change.now, after)
    and if before.is_valid() { after.is_valid() and (is_unchanged or is_allowed) }
}

// This needs a claim to itself, since a proof can only use it where `lines_owed` has returned.
pub spec fn is_recorded(before: State, after: State, id: Str) -> Bool {
  owed = PipeChange { was: before.pipe(id), now: after.pipe(id) }.lines_owed(after.gap)
  every event in owed { has_new_line(id, event, before, after) }
}

pub spec fn has_new_line(id: Str, event: Event, before: State, after: State) -> Bool {
  opaque

  any line: Int {
    before.history.row((id, line)) is none and event_in(after.history.row((id, line)), id) == event
  }
}

// Every line that `earlier` had is still here, unchanged.
pub spec fn State.has_history_of(self, earlier: State) -> Bool {
  every key: (Text, Int) {
    earlier.history.row(key) is none or identical(@history.row(key), earlier.history.row(key))
  }
}

// Each of the pipe's charges has a bill, from its finished dig at this position on.
pub spec fn has_bills_from(first: Int, id: Str, pipe: Pipe?, db: State) -> Bool {
  found = pipe else return true
  every position in 0..found.repairs.size {
    if position >= first and found.repairs[position].agreement is not none {
      db.bills.row((id, position)) is not none
    }
  }
}

// The bills are as they were, apart from new ones that are right for their charges.
pub spec fn only_issues(before: State, after: State, now: Moment) -> Bool {
  after.bills.size() >= before.bills.size() and every charge: Charge {
    identical(after.bills.row(charge), before.bills.row(charge))
      or is_newly_issued(charge, before, after, now)
  }
}

pub spec fn is_newly_issued(charge: Charge, before: State, after: State, now: Moment) -> Bool {
  issued = after.ledger(charge) else return false
  before.bills.row(charge) is none
    and issued.entries.is_empty()
    and issued.cents_owed() >= 0
    and is_for_charge(after.bills.row(charge), charge, after.pipe(charge.0))
    and is_issued_now(issued.bill, charge, before, after, now)
}
