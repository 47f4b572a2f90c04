// The crew's job on a pipe, from booking a day to closing the trench.
part of pipe

pub type Stage = inspected | booked(time.Date) | open | closed

// A finished dig. `feet` are those that were dug, which only include private ones by `agreement`.
// `homeowner` had the pipe at the time, and any charge stays theirs.
pub data Repair {
  feet: Stretch,
  defects: List<Defect>,
  agreement: Answer?,
  at: Moment,
  homeowner: Email,
}

// The crew dig the county's feet of a dig, and the private ones only if the homeowner has agreed.
pub fn Pipe.feet_to_dig(self, dig: Stretch) -> Stretch? {
  if @agreement_for(dig) is none { dig.county_part(@details.county_line) } else { dig }
}

// Finished digs may cross one another, so this counts feet and doesn't add up lengths.
pub fn Pipe.repaired_feet_in(self, feet: Stretch) -> Int {
  claim (result > 0) == @repairs.any(repair => repair.feet.overlaps(feet))
  claim 0 <= result <= feet.length()

  var count = 0
  for foot in feet.from..feet.to {
    invariant 0 <= count <= foot - feet.from
    invariant (count > 0)
      == (foot > feet.from
        and @repairs.any(repair => repair.feet.from < foot and feet.from < repair.feet.to))

    if @repairs.any(repair => repair.feet.has(foot)) { count += 1 }
  }

  count
}

fn Pipe.agreement_for(self, dig: Stretch) -> Answer? {
  answer = try @answer_for(try dig.private_part(@details.county_line))
  if answer.choice is :agreed { answer } else { none }
}

pub fn Pipe.finish(edit self, dig: Stretch, current: Terms, now: Moment) -> Repair {
  spec private_feet = dig.private_part(old @details.county_line)
  spec is_agreed = any answer in old @answers {
    answer.choice is :agreed and private_feet == answer.feet
  }

  // In an open trench, a dig can be finished if any of it is the county's or has been agreed.
  claim if old @has_one_answer_each() {
    succeeds == (old @stage is :open and (dig.to > @details.county_line or is_agreed))
  }

  claim if fails { identical(self, old self) } else { @repairs == old @repairs + [result] }

  // An agreed dig is dug whole, and that uses up the agreement.
  claim if succeeds and is_agreed and old @has_one_answer_each() {
    result.feet == dig and result.agreement is some(answer) and not @answers.has(answer)
  }

  // The private feet that are dug are exactly those of an agreement that the homeowner had made.
  claim if succeeds {
    result.feet.private_part(@details.county_line) == result.agreement?.feet
  }

  claim if succeeds and result.agreement is some(answer) {
    answer.choice is :agreed and (old @answers).has(answer)
  }

  claim if succeeds { result.homeowner == @details.owner_email }

  // The county's feet are dug, whatever the homeowner said.
  claim if succeeds {
    result.feet.county_part(@details.county_line) == dig.county_part(@details.county_line)
  }

  // A defect that wasn't dug up never drops off the drawing.
  claim if succeeds {
    every defect in old @defects { @defects.has(defect) != result.feet.has(defect.finding.at) }
  }

  // The other digs keep their answers, and their feet too, so saving the pipe won't lapse those.
  claim every answer in old @answers { answer.feet.overlaps(dig) or @answers.has(answer) }
  claim if (old @digs(current.gap)).has(dig) {
    every other in old @digs(current.gap) { other == dig or @digs(current.gap).has(other) }
  }

  claim if succeeds and (old @digs(current.gap)).has(dig) {
    every offer in old @offers(current.gap) {
      private_feet == offer or (not offer.overlaps(dig) and @offers(current.gap).has(offer))
    }
  }

  // What has been dug isn't offered again.
  claim if succeeds {
    every offer in @offers(current.gap) { not result.feet.has(offer.from) }
  }

  // It answers nothing for the homeowner.
  claim every answer in @answers { answer.choice is :closed or (old @answers).has(answer) }
  claim if old @has_one_answer_each() { @has_one_answer_each() }
  claim identical(@details, old @details) and @stage == old @stage and @moves == old @moves

  if @stage is not :open {
    fail calls.invalid("Open the trench before you finish a dig.")
  }

  feet = @feet_to_dig(dig) else fail calls.invalid("The homeowner hasn't agreed to this dig.")
  repair = Repair {
    feet,
    defects: @defects_in(feet),
    agreement: @agreement_for(dig),
    at: now,
    homeowner: @details.owner_email,
  }

  @repairs.push(repair)
  @defects.retain(defect => not feet.has(defect.finding.at))
  @answers.retain(answer => not answer.feet.overlaps(dig))

  // The hole has been filled, so any private defects that are left have missed their chance.
  if @offers(current.gap).first_where(offer => offer.overlaps(dig)) is some(left) {
    @give_answer(Answer { feet: left, rate: current.rate, choice: :closed, at: now })
  }

  proof other_digs_stay(old self, self, current.gap, dig)
  proof other_offers_stay(old self, self, current.gap, dig)
  repair
}

// Counting each move tells a job that has come back to a stage from one that never left it.
fn Pipe.move_to(edit self, stage: Stage) {
  @stage = stage
  @moves += 1
}

// Booking a day while the trench is open puts off the rest of the work.
pub fn Pipe.book(edit self, day: time.Date, now: Moment) {
  claim if succeeds {
    identical(self, Pipe { ..old self, stage: :booked(day), moves: @moves })
  }

  claim if succeeds { @moves > old @moves }

  if @stage is :closed { fail calls.invalid("This job is closed. Reopen it first.") }

  // The last time zone is 12 hours behind UTC.
  if day < time.date(now - 12h) { fail calls.invalid("That day has passed.", field: "day") }
  if time.days_between(time.date(now), day) > 366 {
    fail calls.invalid("Choose a day within a year.", field: "day")
  }

  @move_to(:booked(day))
}

pub fn Pipe.has_digging_left(self, gap: Gap) -> Bool {
  @digs(gap).any(dig => @feet_to_dig(dig) is not none)
}

pub fn Pipe.open_trench(edit self, gap: Gap) {
  if @stage is :open { fail calls.invalid("The trench is already open.") }
  if not @has_digging_left(gap) {
    fail calls.invalid("There's nothing to dig: no county feet, and none that are agreed.")
  }

  @move_to(:open)
}

// This ends every offer that's left.
pub fn Pipe.close_job(edit self, gap: Gap) {
  // The crew never walk away from feet that are agreed.
  claim if succeeds and old @has_one_answer_each() {
    every answer in old @answers {
      answer.choice is not :agreed
        or not (@offers(gap).has(answer.feet) or (old self).plan(gap).upholds(answer))
    }
  }

  if @stage is :closed { fail calls.invalid("This job is already closed.") }
  if @has_digging_left(gap) {
    fail calls.invalid("Finish the county's digs and the agreed ones first.")
  }

  @move_to(:closed)
  (@answers, @lapsed) = ([], [])
}

// The crew will be back, so each offer that had closed is made again.
pub fn Pipe.reopen_job(edit self) {
  @answers.retain(answer => answer.choice is not :closed)
  if @stage is :closed { @move_to(:inspected) }
}
