// The rules for how a pipe may change. valid_pipes.stet has those that each saved pipe keeps.
part of state

fn guard_pipes(before: State, after: State, author: Author, edit tx: saved_state.Tx) {
  spec starts_valid = before.is_valid() and not tx.skips_proof
  State { pipes, gap, .. } = after

  // The corrections are of earlier releases' charges (earlier_releases/who_agreed.stet).
  by_crew =
    every_change_but_corrections(before, after, change => change.leaves_work_to_crew(author))
  tx.guard_rule("only the crew work on a pipe, and never on their own", by_crew)
  proved require if starts_valid { by_crew }

  by_owner = every_change(before, after, change => change.leaves_answers_to_homeowner(author))
  tx.guard_rule("only a pipe's homeowner agrees or declines", by_owner)
  proved require if starts_valid { by_owner }

  as_offered =
    every_change(before, after, change => change.answers_only_open_offers(before.terms()))
  tx.guard_rule(
    "an answer is to an open offer, and an agreement is on the county's terms",
    as_offered,
  )
  proved require if starts_valid { as_offered }

  stay_closed = every_change(before, after, change => change.leaves_closing_to_crew(author, gap))
  tx.guard_rule("only the crew close or reopen an offer", stay_closed)
  proved require if starts_valid { stay_closed }

  are_honored = every_change(before, after, change => change.honors_agreements(author, gap))
  tx.guard_rule("an agreement stands until its feet or its price change", are_honored)
  proved require if starts_valid { are_honored }

  are_spared = every_change(before, after, change => change.spares_open_trench(gap != before.gap))
  tx.guard_rule("no new gap or email address ends an agreement in an open trench", are_spared)
  proved require if starts_valid { are_spared }

  are_counted = every_change(before, after, change => change.counts_moves())
  tx.guard_rule("each move of a job is counted", are_counted)
  proved require if starts_valid { are_counted }

  are_kept = every_change_but_corrections(before, after, change => change.keeps_finished_digs())
  tx.guard_rule("a finished dig never changes, and nor does whose it is", are_kept)
  proved require if starts_valid { are_kept }

  as_agreed = every_change(before, after, change => change.charges_only_as_agreed())
  tx.guard_rule("nobody is charged for anything but what they agreed to", as_agreed)
  proved require if starts_valid { as_agreed }

  // This one isn't proved. It leaves alone two pipes that an earlier release saved for one house.
  // `PipeIndexes` says how it fits with the other two checks of an address.
  one_per_house = pipes.all_changes(before.pipes, (_, was, now) => {
    details = inside(now)?.details else return true
    inside(was)?.details.address == details.address
      or pipes.count_by(it => it.address, details.address_key()) == 1
  })

  tx.guard_rule("a pipe is never given an address that another has", one_per_house)
}

// One pipe that a change has touched. `was` is none for a pipe that's being added, and `now` for
// one that's being removed.
pub data PipeChange { was: Pipe?, now: Pipe? }

fn every_change(before: State, after: State, rule: fn(PipeChange) -> Bool) -> Bool {
  after.pipes.all_changes(before.pipes, (_, was, now) => {
    rule(PipeChange { was: inside(was), now: inside(now) })
  })
}

fn Author.owns(self, pipe: Pipe?) -> Bool { pipe is some(found) and @email == found.owner() }

// All that a homeowner can change is their answers.
pub fn PipeChange.leaves_work_to_crew(self, author: Author) -> Bool {
  if not author.owns(@was) and not author.owns(@now) { return author.is_crew }
  (some(was), some(now)) = (@was, @now) else return false
  now == Pipe { ..was, answers: now.answers, lapsed: now.lapsed }
}

// A finding has added feet to the agreement `earlier` at no cost, and none had another answer.
pub fn PipeChange.extends(self, earlier: Answer, later: Answer) -> Bool {
  (some(was), some(now)) = (@was, @now) else return false
  now.defects_found > was.defects_found
    and earlier.choice is :agreed
    and later == Answer { ..earlier, feet: later.feet }
    and later.feet != earlier.feet
    and later.feet.covers(earlier.feet)
    and later.price() == earlier.price()
    and was.owner() == now.owner()
    and was.answers.all(other => {
      other == earlier or other.choice is :closed or not other.feet.overlaps(later.feet)
    })
}

pub fn PipeChange.is_extension(self, answer: Answer) -> Bool {
  @was is some(was) and was.answers.any(earlier => @extends(earlier, answer))
}

pub fn PipeChange.leaves_answers_to_homeowner(self, author: Author) -> Bool {
  now = @now else return true
  if author.owns(now) { return true }
  now.answers.all(answer => {
    is_earlier = @was is some(was) and was.owner() == now.owner() and was.answers.has(answer)
    is_earlier or answer.choice is :closed or @is_extension(answer)
  })
}

// `terms` are those from before the change, which the homeowner's screen went by.
pub fn PipeChange.answers_only_open_offers(self, terms: Terms) -> Bool {
  now = @now else return true
  now.answers.all(answer => {
    answer.choice is :closed
      or (@was is some(was) and (was.answers.has(answer) or is_open_to(was, answer, terms)))
      or @is_extension(answer)
  })
}

// Agreed feet aren't open to a second agreement, which could carry a newer rate.
pub fn is_open_to(pipe: Pipe, answer: Answer, terms: Terms) -> Bool {
  is_settled = pipe.answers.any(earlier => {
    earlier.feet == answer.feet and (earlier.choice is :closed or earlier.choice == answer.choice)
  })

  pipe.plan(terms.gap).upholds(answer)
    and (answer.choice is not :agreed
      or (answer.rate == terms.rate and answer.minimum == terms.minimum))
    and pipe.stage is not :closed
    and not is_settled
}

// A homeowner could otherwise reopen an offer in one change, and agree to it in the next.
pub fn PipeChange.leaves_closing_to_crew(self, author: Author, gap: Gap) -> Bool {
  (some(was), some(now)) = (@was, @now) else return true
  if not author.owns(now) { return true }
  offers = now.offers(gap)
  now.answers.all(answer => answer.choice is not :closed or was.answers.has(answer))
    and was.answers.all(answer => {
      answer.choice is not :closed or now.answers.has(answer) or not offers.has(answer.feet)
    })
}

// An agreement whose feet and price are still on offer can only go if it's withdrawn in time.
pub fn PipeChange.honors_agreements(self, author: Author, gap: Gap) -> Bool {
  was = @was else return true
  now = @now else return was.answers.all(answer => answer.choice is not :agreed)
  if was.owner() != now.owner() or (author.owns(now) and now.stage is not :open) { return true }
  plan = now.plan(gap)
  was.answers.all(answer => {
    answer.choice is not :agreed or now.answers.has(answer) or not plan.upholds(answer)
  })
}

// The work there may be done already.
pub fn PipeChange.spares_open_trench(self, is_new_gap: Bool) -> Bool {
  (some(was), some(now)) = (@was, @now) else return true
  is_new_owner = was.details.owner_email != now.details.owner_email
  if was.stage is not :open or not (is_new_gap or is_new_owner) { return true }
  was.answers.all(answer => answer.choice is not :agreed or now.answers.has(answer))
}

// The count never goes down, so a job that has moved can't match an earlier screen again.
pub fn PipeChange.counts_moves(self) -> Bool {
  (some(was), some(now)) = (@was, @now) else return true
  now.moves > was.moves or (now.moves == was.moves and now.stage == was.stage)
}

pub fn PipeChange.keeps_finished_digs(self) -> Bool {
  was = @was else return true
  if was.repairs.is_empty() { return true }
  now = @now else return false
  now.repairs.size >= was.repairs.size
    and now.repairs[..was.repairs.size] == was.repairs
    and now.details.county_line == was.details.county_line
}

// A repair uses up its agreement, so nobody is charged twice for one.
pub fn PipeChange.charges_only_as_agreed(self) -> Bool {
  now = @now else return true
  was = @was else return now.repairs.is_empty()
  var unused = copy was.answers
  for repair in now.repairs[min(was.repairs.size, now.repairs.size)..] {
    if repair.feet.private_part(now.details.county_line) != repair.agreement?.feet { return false }
    if repair.homeowner != was.details.owner_email { return false }
    answer = repair.agreement else continue
    if answer.choice is not :agreed or not unused.has(answer) or now.answers.has(answer) {
      return false
    }

    unused.retain(other => other != answer)
  }

  true
}
