// The private feet of each dig are offered to the homeowner. An answer is about exactly those feet,
// and stands for as long as they're on offer. An agreement is about their price too.
part of pipe

pub fn Pipe.plan(self, gap: Gap) -> Plan {
  Plan { digs: @digs(gap), county_line: @details.county_line }
}

pub fn Pipe.forecast(self, gap: Gap) -> Forecast {
  claim result.defective_feet() == @defective_feet()

  spots = @defects.map(defect => Spot { number: defect.number, at: defect.finding.at })
  Forecast { spots, gap, county_line: @details.county_line, answers: @answers }
}

pub fn Pipe.offers(self, gap: Gap) -> List<Stretch> {
  @digs(gap).filter_map(dig => dig.private_part(@details.county_line))
}

pub fn Pipe.answer_for(self, feet: Stretch) -> Answer? {
  @answers.first_where(answer => answer.feet == feet)
}

pub fn Pipe.has_agreement(self) -> Bool { @answers.any(answer => answer.choice is :agreed) }

pub fn Pipe.answers_fit(self, gap: Gap) -> Bool {
  plan = @plan(gap)
  @answers.all(answer => plan.upholds(answer))
}

// A second answer about the same feet could hide the first, so such a pipe is never saved.
pub fn Pipe.has_one_answer_each(self) -> Bool {
  @answers.all(a => @answers.all(b => a.feet != b.feet or a == b))
}

// Closing a job ends its offers, so such a pipe is never saved either.
pub fn Pipe.is_closed_with_answers(self) -> Bool { @stage is :closed and not @answers.is_empty() }

// This replaces any earlier answer about the same feet, and ends the notice of a lapse there.
pub fn Pipe.give_answer(edit self, answer: Answer) {
  claim every other: Answer {
    @answers.has(other)
      == if other.feet == answer.feet { other == answer } else { (old @answers).has(other) }
  }

  claim if old @has_one_answer_each() { @has_one_answer_each() }

  @answers.retain(earlier => earlier.feet != answer.feet)
  @lapsed.retain(earlier => not earlier.feet.overlaps(answer.feet))
  @answers.push(answer)
}

// This pipe is `was`, with each of `extended` in place of the agreement that it grew from. They're
// all the extensions that its digs call for.
pub spec fn Pipe.is_extended_from(self, was: Pipe, extended: [Answer], gap: Gap) -> Bool {
  are_upheld = every later in extended {
    @plan(gap).upholds(later)
      and any earlier in was.answers { plans.may_extend(was.answers, earlier, later) }
  }

  are_in_place = every answer: Answer {
    @answers.has(answer)
      == (extended.has(answer)
        or (was.answers.has(answer)
          and every later in extended { not later.feet.overlaps(answer.feet) }))
  }

  are_called_for = every later: Answer {
    extended.has(later)
      == any earlier in was.answers { was.plan(gap).extension_of(earlier, was.answers) == later }
  }

  identical(self, Pipe { ..was, answers: @answers, lapsed: @lapsed })
    and are_upheld
    and are_in_place
    and are_called_for
}

// A finding can add feet to a dig and leave it at the minimum. Its agreement has to stand then, so
// it takes in those feet. Returns each agreement that has, as it now is.
pub fn Pipe.extend_agreements(edit self, gap: Gap) -> List<Answer> {
  claim @is_extended_from(old self, result, gap)
  claim if old @has_one_answer_each() { @has_one_answer_each() }

  plan = @plan(gap)
  extended = @answers.filter_map(answer => plan.extension_of(answer, @answers))
  @answers.retain(answer => not extended.any(it => it.feet.overlaps(answer.feet)))
  @lapsed.retain(answer => not extended.any(it => it.feet.overlaps(answer.feet)))
  @answers.extend(extended)
  extended
}

// The agreements whose feet or price would change at this gap.
pub fn Pipe.lapsing(self, gap: Gap) -> List<Answer> { @plan(gap).lapsing(@answers) }

// This pipe is `was`, with just those of its answers that its digs still uphold.
pub spec fn Pipe.is_what_stands_of(self, was: Pipe, gap: Gap) -> Bool {
  identical(self, Pipe { ..was, answers: @answers, lapsed: @lapsed })
    and @offers(gap) == was.offers(gap)
    and @digs(gap) == was.digs(gap)
    and every answer: Answer {
      @answers.has(answer) == (was.answers.has(answer) and @plan(gap).upholds(answer))
    }
}

// Drops each answer that the digs no longer uphold, and returns those that were agreements.
pub fn Pipe.lapse_answers(edit self, gap: Gap) -> List<Answer> {
  claim @is_what_stands_of(old self, gap)

  // Nobody is left agreeing to one price for a dig whose private feet now come to another.
  claim every answer in @answers {
    every dig in @digs(gap) {
      if dig.overlaps(answer.feet) {
        dig.private_part(@details.county_line) == answer.feet
          and if answer.choice is :agreed {
            terms.dig_price(dig, @details.county_line, answer.rate, answer.minimum)
              == answer.price()
          }
      }
    }
  }

  // Each agreement that's dropped is reported, and nothing else is.
  claim every answer: Answer {
    result.has(answer)
      == (answer.choice is :agreed and (old @answers).has(answer) and not @answers.has(answer))
  }

  (plan, offers) = (@plan(gap), @offers(gap))
  lapsing = @lapsing(gap)
  @answers.retain(answer => plan.upholds(answer))
  @lapsed.extend(lapsing)
  @lapsed.retain(answer => offers.any(feet => feet.overlaps(answer.feet)))
  lapsing
}
