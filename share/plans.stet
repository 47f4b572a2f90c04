// Answers, and the rules for whether one stands when its pipe's digs are redrawn.
import ./feet { Distance, Stretch }
import ./terms { Minimum, Rate, Usd }

// `closed` isn't the homeowner's choice. It means that the crew have moved on with no agreement.
pub type Choice = agreed | declined | closed

// `rate` and `minimum` were the county's at the time, so later ones don't change an agreed price.
// `is_at_minimum` means that the minimum was the price.
pub data Answer {
  feet: Stretch,
  rate: Rate,
  choice: Choice,
  at: Moment,
  minimum: Minimum = 0,
  is_at_minimum: Bool = false,
}

pub fn Answer.price(self) -> Usd {
  if @is_at_minimum { @minimum } else { terms.price(@feet, @rate) }
}

// A pipe's unfinished digs at one gap, which is all that decides whether an answer stands.
pub data Plan { digs: List<Stretch>, county_line: Distance }

// The answer's feet are on offer, and if it's an agreement, its own terms still give its price.
// That can change with the same feet, if their dig gains its first county foot or loses its last.
pub fn Plan.upholds(self, answer: Answer) -> Bool {
  @digs.any(dig => {
    dig.private_part(@county_line) == answer.feet
      and (answer.choice is not :agreed
        or terms.dig_price(dig, @county_line, answer.rate, answer.minimum) == answer.price())
  })
}

pub fn Plan.dig_offering(self, feet: Stretch) -> Stretch? {
  @digs.first_where(dig => dig.private_part(@county_line) == feet)
}

// Those of these answers that are agreements, and whose feet or price this plan changes.
pub fn Plan.lapsing(self, answers: [Answer]) -> List<Answer> {
  answers.filter(answer => answer.choice is :agreed and not @upholds(answer))
}

// `later` is the agreement `earlier` with more feet at the same price, and none has another answer.
pub spec fn may_extend(answers: [Answer], earlier: Answer, later: Answer) -> Bool {
  earlier.choice is :agreed
    and later == Answer { ..earlier, feet: later.feet }
    and later.feet != earlier.feet
    and later.feet.covers(earlier.feet)
    and later.price() == earlier.price()
    and every other in answers { other == earlier or not other.feet.overlaps(later.feet) }
}

// What one of these answers becomes, if a finding has added feet to its dig at the same price.
pub fn Plan.extension_of(self, answer: Answer, answers: [Answer]) -> Answer? {
  claim if result is some(later) { @upholds(later) and may_extend(answers, answer, later) }

  if answer.choice is not :agreed or not answer.is_at_minimum { return none }
  dig = try @digs.first_where(it => it.overlaps(answer.feet))
  feet = try dig.private_part(@county_line)
  if feet == answer.feet or not feet.covers(answer.feet) { return none }

  // It mustn't take over feet that the homeowner has declined, or has agreed to separately.
  if answers.any(other => other != answer and other.feet.overlaps(feet)) { return none }
  extension = Answer { ..answer, feet }
  if @upholds(extension) { extension } else { none }
}
