// The words that claims use for the State and its changes. None of this is compiled.
part of state

// The saved pipe that has this id, whoever is asking. Only a claim can call this.
pub spec fn State.pipe(self, id: Str) -> Pipe? { inside(@pipes.row(id)) }

// The same for a charge's bill.
pub spec fn State.ledger(self, charge: Charge) -> Ledger? { ledger_in(@bills.row(charge)) }

// With `is_recorded`, this is all that `State.rules` asks of a change to one pipe. A mutation
// claims both if it's too long for the rules' proofs to follow.
pub spec fn keeps_rules(before: State, after: State, user: User, id: Str) -> Bool {
  change = Change { was: before.pipe(id), now: after.pipe(id) }
  is_fair = fair_changes.is_fair(change, before.author(user.id, user.role), before.terms())
  is_unchanged = identical(after.pipes.row(id), before.pipes.row(id))
  after.has_history_of(before)
    and after.pipes.differs_only_at(before.pipes, id)
    and if before.is_valid() { after.is_valid() and (is_unchanged or is_fair) }
}

// This needs a claim to itself, since a proof can only use it where `lines_owed` has returned.
pub spec fn is_recorded(before: State, after: State, id: Str) -> Bool {
  owed = Change { was: before.pipe(id), now: after.pipe(id) }.lines_owed(after.gap)
  every event in owed { has_new_line(id, event, before, after) }
}

pub spec fn has_new_line(id: Str, event: Event, before: State, after: State) -> Bool {
  opaque

  any line: Int {
    before.history.row((id, line)) is none and event_in(after.history.row((id, line)), id) == event
  }
}

// Every line that `earlier` had is still here, unchanged.
pub spec fn State.has_history_of(self, earlier: State) -> Bool {
  every key: (Text, Int) {
    earlier.history.row(key) is none or identical(@history.row(key), earlier.history.row(key))
  }
}
