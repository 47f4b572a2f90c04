// The private feet of each dig are offered to the homeowner. An answer is about exactly those feet,
// and stands for as long as they're on offer.
part of pipe

// `closed` isn't the homeowner's choice. It means that the crew have moved on with no agreement.
pub type Choice = agreed | declined | closed

// `rate` was the county's at the time, so a later rate doesn't change an agreed price.
pub data Answer { feet: Stretch, rate: Rate, choice: Choice, at: Moment }

pub fn Answer.price(self) -> Usd { terms.price(@feet, @rate) }

pub fn Pipe.offers(self, gap: Gap) -> List<Stretch> {
  @digs(gap).filter_map(dig => dig.private_part(@details.county_line))
}

pub fn Pipe.answer_for(self, feet: Stretch) -> Answer? {
  @answers.first_where(answer => answer.feet == feet)
}

pub fn Pipe.has_agreement(self) -> Bool { @answers.any(answer => answer.choice is :agreed) }

// A second answer about the same feet could hide the first, so such a pipe is never saved.
pub fn Pipe.has_one_answer_each(self) -> Bool {
  @answers.all(a => @answers.all(b => a.feet != b.feet or a == b))
}

// Closing a job ends its offers, so such a pipe is never saved either.
pub fn Pipe.is_closed_with_answers(self) -> Bool { @stage is :closed and not @answers.is_empty() }

// This replaces any earlier answer about the same feet, and ends the notice of a lapse there.
pub fn Pipe.give_answer(edit self, answer: Answer) {
  claim every other: Answer {
    @answers.has(other)
      == if other.feet == answer.feet { other == answer } else { (old @answers).has(other) }
  }

  claim if old @has_one_answer_each() { @has_one_answer_each() }

  @answers.retain(earlier => earlier.feet != answer.feet)
  @lapsed.retain(earlier => not earlier.feet.overlaps(answer.feet))
  @answers.push(answer)
}

// The agreements whose feet wouldn't be on offer at this gap.
pub fn Pipe.lapsing(self, gap: Gap) -> List<Answer> {
  offers = @offers(gap)
  @answers.filter(answer => answer.choice is :agreed and not offers.has(answer.feet))
}

// This pipe is `was`, with just those of its answers whose feet are still on offer.
pub spec fn Pipe.is_what_stands_of(self, was: Pipe, gap: Gap) -> Bool {
  identical(self, Pipe { ..was, answers: @answers, lapsed: @lapsed })
    and @offers(gap) == was.offers(gap)
    and every answer: Answer {
      @answers.has(answer) == (was.answers.has(answer) and @offers(gap).has(answer.feet))
    }
}

// Drops each answer whose feet are no longer on offer, and returns those that were agreements.
pub fn Pipe.lapse_answers(edit self, gap: Gap) -> List<Answer> {
  claim @is_what_stands_of(old self, gap)

  // Nobody is left agreeing to one price for a dig whose private feet now come to another.
  claim every answer in @answers {
    every dig in @digs(gap) {
      if dig.overlaps(answer.feet) {
        dig.private_part(@details.county_line) is some(feet)
          and terms.price(feet, answer.rate) == answer.price()
      }
    }
  }

  // Each agreement that's dropped is reported, and nothing else is.
  claim every answer: Answer {
    result.has(answer)
      == (answer.choice is :agreed and (old @answers).has(answer) and not @answers.has(answer))
  }

  offers = @offers(gap)
  lapsing = @lapsing(gap)
  @answers.retain(answer => offers.has(answer.feet))
  @lapsed.extend(lapsing)
  @lapsed.retain(answer => offers.any(feet => feet.overlaps(answer.feet)))
  lapsing
}
