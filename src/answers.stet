// The private feet of each dig are offered to the homeowner. An answer is about exactly those feet,
// and stands for as long as they're on offer. An agreement is about their price too.
part of pipe

// `closed` isn't the homeowner's choice. It means that the crew have moved on with no agreement.
pub type Choice = agreed | declined | closed

// `rate` and `minimum` were the county's at the time, so later ones don't change an agreed price.
// `is_at_minimum` means that the minimum was the price.
pub data Answer {
  feet: Stretch,
  rate: Rate,
  choice: Choice,
  at: Moment,
  minimum: Minimum = 0,
  is_at_minimum: Bool = false,
}

pub fn Answer.price(self) -> Usd {
  if @is_at_minimum { @minimum } else { terms.price(@feet, @rate) }
}

// A pipe's unfinished digs at one gap, which is all that decides whether an answer stands.
pub data Plan { digs: List<Stretch>, county_line: Distance }

pub fn Pipe.plan(self, gap: Gap) -> Plan {
  Plan { digs: @digs(gap), county_line: @details.county_line }
}

// The answer's feet are on offer, and if it's an agreement, its own terms still give its price.
// That can change with the same feet, if their dig gains its first county foot or loses its last.
pub fn Plan.upholds(self, answer: Answer) -> Bool {
  @digs.any(dig => {
    dig.private_part(@county_line) == answer.feet
      and (answer.choice is not :agreed
        or terms.dig_price(dig, @county_line, answer.rate, answer.minimum) == answer.price())
  })
}

pub fn Plan.dig_offering(self, feet: Stretch) -> Stretch? {
  @digs.first_where(dig => dig.private_part(@county_line) == feet)
}

pub fn Pipe.offers(self, gap: Gap) -> List<Stretch> {
  @digs(gap).filter_map(dig => dig.private_part(@details.county_line))
}

pub fn Pipe.answer_for(self, feet: Stretch) -> Answer? {
  @answers.first_where(answer => answer.feet == feet)
}

pub fn Pipe.has_agreement(self) -> Bool { @answers.any(answer => answer.choice is :agreed) }

// A second answer about the same feet could hide the first, so such a pipe is never saved.
pub fn Pipe.has_one_answer_each(self) -> Bool {
  @answers.all(a => @answers.all(b => a.feet != b.feet or a == b))
}

// Closing a job ends its offers, so such a pipe is never saved either.
pub fn Pipe.is_closed_with_answers(self) -> Bool { @stage is :closed and not @answers.is_empty() }

// This replaces any earlier answer about the same feet, and ends the notice of a lapse there.
pub fn Pipe.give_answer(edit self, answer: Answer) {
  claim every other: Answer {
    @answers.has(other)
      == if other.feet == answer.feet { other == answer } else { (old @answers).has(other) }
  }

  claim if old @has_one_answer_each() { @has_one_answer_each() }

  @answers.retain(earlier => earlier.feet != answer.feet)
  @lapsed.retain(earlier => not earlier.feet.overlaps(answer.feet))
  @answers.push(answer)
}

// A finding can add feet to a dig and leave it at the minimum. Its agreement has to stand then, so
// it takes in those feet. Returns each agreement that has, as it now is.
pub fn Pipe.extend_agreements(edit self, gap: Gap) -> List<Answer> {
  claim identical(self, Pipe { ..old self, answers: @answers, lapsed: @lapsed })
  claim every later in result {
    @plan(gap).upholds(later)
      and any earlier in old @answers { (old self).may_extend(earlier, later) }
  }

  claim every answer: Answer {
    @answers.has(answer)
      == (result.has(answer)
        or ((old @answers).has(answer)
          and every later in result { not later.feet.overlaps(answer.feet) }))
  }

  claim every earlier in old @answers {
    if (old self).extension_of(earlier, (old self).plan(gap)) is some(later) { result.has(later) }
  }

  claim if old @has_one_answer_each() { @has_one_answer_each() }

  plan = @plan(gap)
  extended = @answers.filter_map(answer => @extension_of(answer, plan))
  @answers.retain(answer => not extended.any(it => it.feet.overlaps(answer.feet)))
  @lapsed.retain(answer => not extended.any(it => it.feet.overlaps(answer.feet)))
  @answers.extend(extended)
  extended
}

// `later` is the agreement `earlier` with more feet at the same price, and none has another answer.
pub spec fn Pipe.may_extend(self, earlier: Answer, later: Answer) -> Bool {
  earlier.choice is :agreed
    and later == Answer { ..earlier, feet: later.feet }
    and later.feet != earlier.feet
    and later.feet.covers(earlier.feet)
    and later.price() == earlier.price()
    and every other in @answers { other == earlier or not other.feet.overlaps(later.feet) }
}

fn Pipe.extension_of(self, answer: Answer, plan: Plan) -> Answer? {
  claim if result is some(later) { plan.upholds(later) and @may_extend(answer, later) }

  if answer.choice is not :agreed or not answer.is_at_minimum { return none }
  dig = try plan.digs.first_where(it => it.overlaps(answer.feet))
  feet = try dig.private_part(plan.county_line)
  if feet == answer.feet or not feet.covers(answer.feet) { return none }

  // It mustn't take over feet that the homeowner has declined, or has agreed to separately.
  if @answers.any(other => other != answer and other.feet.overlaps(feet)) { return none }
  extension = Answer { ..answer, feet }
  if plan.upholds(extension) { extension } else { none }
}

// The agreements whose feet or price would change at this gap.
pub fn Pipe.lapsing(self, gap: Gap) -> List<Answer> {
  plan = @plan(gap)
  @answers.filter(answer => answer.choice is :agreed and not plan.upholds(answer))
}

// This pipe is `was`, with just those of its answers that its digs still uphold.
pub spec fn Pipe.is_what_stands_of(self, was: Pipe, gap: Gap) -> Bool {
  identical(self, Pipe { ..was, answers: @answers, lapsed: @lapsed })
    and @offers(gap) == was.offers(gap)
    and @digs(gap) == was.digs(gap)
    and every answer: Answer {
      @answers.has(answer) == (was.answers.has(answer) and @plan(gap).upholds(answer))
    }
}

// Drops each answer that the digs no longer uphold, and returns those that were agreements.
pub fn Pipe.lapse_answers(edit self, gap: Gap) -> List<Answer> {
  claim @is_what_stands_of(old self, gap)

  // Nobody is left agreeing to one price for a dig whose private feet now come to another.
  claim every answer in @answers {
    every dig in @digs(gap) {
      if dig.overlaps(answer.feet) {
        dig.private_part(@details.county_line) == answer.feet
          and if answer.choice is :agreed {
            terms.dig_price(dig, @details.county_line, answer.rate, answer.minimum)
              == answer.price()
          }
      }
    }
  }

  // Each agreement that's dropped is reported, and nothing else is.
  claim every answer: Answer {
    result.has(answer)
      == (answer.choice is :agreed and (old @answers).has(answer) and not @answers.has(answer))
  }

  (plan, offers) = (@plan(gap), @offers(gap))
  lapsing = @lapsing(gap)
  @answers.retain(answer => plan.upholds(answer))
  @lapsed.extend(lapsing)
  @lapsed.retain(answer => offers.any(feet => feet.overlaps(answer.feet)))
  lapsing
}
