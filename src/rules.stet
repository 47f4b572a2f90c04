// The tests behind `State.rules`. Each looks at one pipe that a change has added, edited or
// removed.
import ../share/digs { Gap }
import ../share/plans { Answer, Plan }
import ../share/terms { Terms }
import ./events { Event }
import ./pipe { Pipe }

// `was` is none for a pipe that's being added, and `now` for one that's being removed.
pub data Change { was: Pipe?, now: Pipe? }

// Whoever the change is made for.
pub data Author { email: Text?, is_crew: Bool }

fn Author.owns(self, pipe: Pipe?) -> Bool { pipe is some(found) and @email == found.owner() }

// All that a homeowner can change is their answers.
pub fn Change.leaves_work_to_crew(self, author: Author) -> Bool {
  if not author.owns(@was) and not author.owns(@now) { return author.is_crew }
  (some(was), some(now)) = (@was, @now) else return false
  now == Pipe { ..was, answers: now.answers, lapsed: now.lapsed }
}

// A finding has added feet to the agreement `earlier` at no cost, and none had another answer.
pub fn Change.extends(self, earlier: Answer, later: Answer) -> Bool {
  (some(was), some(now)) = (@was, @now) else return false
  now.defects_found > was.defects_found
    and earlier.choice is :agreed
    and later == Answer { ..earlier, feet: later.feet }
    and later.feet != earlier.feet
    and later.feet.covers(earlier.feet)
    and later.price() == earlier.price()
    and was.owner() == now.owner()
    and was.answers.all(other => {
      other == earlier or other.choice is :closed or not other.feet.overlaps(later.feet)
    })
}

pub fn Change.is_extension(self, answer: Answer) -> Bool {
  @was is some(was) and was.answers.any(earlier => @extends(earlier, answer))
}

pub fn Change.leaves_answers_to_homeowner(self, author: Author) -> Bool {
  now = @now else return true
  if author.owns(now) { return true }
  now.answers.all(answer => {
    is_earlier = @was is some(was) and was.owner() == now.owner() and was.answers.has(answer)
    is_earlier or answer.choice is :closed or @is_extension(answer)
  })
}

// `terms` are those from before the change, which the homeowner's screen went by.
pub fn Change.answers_only_open_offers(self, terms: Terms) -> Bool {
  now = @now else return true
  now.answers.all(answer => {
    answer.choice is :closed
      or (@was is some(was) and (was.answers.has(answer) or is_open_to(was, answer, terms)))
      or @is_extension(answer)
  })
}

// Agreed feet aren't open to a second agreement, which could carry a newer rate.
pub fn is_open_to(pipe: Pipe, answer: Answer, terms: Terms) -> Bool {
  is_settled = pipe.answers.any(earlier => {
    earlier.feet == answer.feet and (earlier.choice is :closed or earlier.choice == answer.choice)
  })

  pipe.plan(terms.gap).upholds(answer)
    and (answer.choice is not :agreed
      or (answer.rate == terms.rate and answer.minimum == terms.minimum))
    and pipe.stage is not :closed
    and not is_settled
}

// A homeowner could otherwise reopen an offer in one change, and agree to it in the next.
pub fn Change.leaves_closing_to_crew(self, author: Author, gap: Gap) -> Bool {
  (some(was), some(now)) = (@was, @now) else return true
  if not author.owns(now) { return true }
  offers = now.offers(gap)
  now.answers.all(answer => answer.choice is not :closed or was.answers.has(answer))
    and was.answers.all(answer => {
      answer.choice is not :closed or now.answers.has(answer) or not offers.has(answer.feet)
    })
}

// An agreement whose feet and price are still on offer can only go if it's withdrawn in time.
pub fn Change.honors_agreements(self, author: Author, gap: Gap) -> Bool {
  was = @was else return true
  now = @now else return was.answers.all(answer => answer.choice is not :agreed)
  if was.owner() != now.owner() or (author.owns(now) and now.stage is not :open) { return true }
  plan = now.plan(gap)
  was.answers.all(answer => {
    answer.choice is not :agreed or now.answers.has(answer) or not plan.upholds(answer)
  })
}

// The work there may be done already.
pub fn Change.spares_open_trench(self, is_new_gap: Bool) -> Bool {
  (some(was), some(now)) = (@was, @now) else return true
  is_new_owner = was.details.owner_email != now.details.owner_email
  if was.stage is not :open or not (is_new_gap or is_new_owner) { return true }
  was.answers.all(answer => answer.choice is not :agreed or now.answers.has(answer))
}

// The count never goes down, so a job that has moved can't match an earlier screen again.
pub fn Change.counts_moves(self) -> Bool {
  (some(was), some(now)) = (@was, @now) else return true
  now.moves > was.moves or (now.moves == was.moves and now.stage == was.stage)
}

pub fn Change.keeps_finished_digs(self) -> Bool {
  was = @was else return true
  if was.repairs.is_empty() { return true }
  now = @now else return false
  now.repairs.size >= was.repairs.size
    and now.repairs[..was.repairs.size] == was.repairs
    and now.details.county_line == was.details.county_line
}

// A repair uses up its agreement, so nobody is charged twice for one.
pub fn Change.charges_only_as_agreed(self) -> Bool {
  now = @now else return true
  was = @was else return now.repairs.is_empty()
  var unused = copy was.answers
  for repair in now.repairs[min(was.repairs.size, now.repairs.size)..] {
    if repair.feet.private_part(now.details.county_line) != repair.agreement?.feet { return false }
    if repair.homeowner != was.details.owner_email { return false }
    answer = repair.agreement else continue
    if answer.choice is not :agreed or not unused.has(answer) or now.answers.has(answer) {
      return false
    }

    unused.retain(other => other != answer)
  }

  true
}

// The history gets a line for each agreement that's made, is extended or ends, and for each dig and
// its charge.
pub fn Change.lines_owed(self, gap: Gap) -> List<Event> {
  // Other rules see to it that a pipe isn't added or removed with an agreement or a finished dig.
  (some(was), some(now)) = (@was, @now) else return []
  finished = now.repairs[min(was.repairs.size, now.repairs.size)..]
  made = now.answers.filter(answer => answer.choice is :agreed and not was.answers.has(answer))
  ended = was.answers.filter(answer => {
    answer.choice is :agreed
      and not now.answers.has(answer)
      and not finished.any(repair => repair.agreement == answer)
      and not made.any(later => @extends(answer, later))
  })

  (is_transferred, plan) = (was.details.owner_email != now.details.owner_email, now.plan(gap))
  made.map(answer => @making_of(answer))
    + ended.map(answer => ending_of(answer, is_transferred, plan))
    + finished.map(repair => Event.finished(repair.feet, repair.agreement?.price()))
}

pub fn Change.making_of(self, agreement: Answer) -> Event {
  (feet, price) = (agreement.feet, agreement.price())
  if @is_extension(agreement) { :extended(feet, price) } else { :agreed(feet, price) }
}

// How an agreement ended, if it wasn't by its dig being finished.
fn ending_of(agreement: Answer, is_transferred: Bool, plan: Plan) -> Event {
  if is_transferred { return :transferred }
  if plan.upholds(agreement) { return :withdrew(agreement.feet) }
  :lapsed(agreement.feet, agreement.price())
}

pub fn answers_fit(pipe: Pipe?, gap: Gap) -> Bool {
  found = pipe else return true
  plan = found.plan(gap)
  found.answers.all(answer => plan.upholds(answer))
}
