// The first release didn't save whose a charge was, and saved_pipes.stet can only guess. The
// history has always said which account made each agreement, so the guess is checked before it's
// billed.
part of state

// The pipe, with each charge that has no bill yet under the address that agreed to it.
pub fn State.as_agreed(self, id: Str) -> Pipe? {
  claim (result is none) == (@pipe(id) is none)
  claim if (@pipe(id), result) is (some(was), some(now)) {
    identical(now, Pipe { ..was, repairs: now.repairs })
      and now.repairs.size == was.repairs.size
      and every position in 0..was.repairs.size {
        now.repairs[position] == @dig_as_agreed((id, position), was.repairs[position])
      }
  }

  var pipe = try inside(@pipes.get(id))
  pipe.repairs = List.filled_by(pipe.repairs.size, position => {
    @dig_as_agreed((id, position), pipe.repairs[position])
  })

  pipe
}

fn State.dig_as_agreed(self, charge: Charge, repair: Repair) -> Repair {
  claim result == Repair { ..repair, homeowner: result.homeowner }
  claim if repair.agreement is none or @bills.row(charge) is not none { result == repair }

  if repair.agreement is none or @bills.has(charge) { return repair }
  Repair { ..repair, homeowner: @who_agreed(charge) else repair.homeowner }
}

// A new email address ends a pipe's agreements, so whoever made the last one before a dig was
// finished also made that dig's. This goes by the order of the lines, since a clock can be set
// back.
fn State.who_agreed(self, charge: Charge) -> Email? {
  (id, position) = charge
  var author_id = "", finished = 0
  for row in @history.all().under(id) {
    line = try line_in(row.value(), id)
    if line.event is :agreed(_, _) { author_id = line.author_id }
    if line.event is not :finished(_, _) { continue }
    if finished == position { return Email.read(try @people.get(author_id)?.email) }
    finished += 1
  }

  none
}

// This is `every_change`, for the two rules in rules/pipes.stet that would stop the catch-up from
// saving a pipe `as_agreed`. It lets through that correction, and nothing else.
fn every_change_but_corrections(before: State, after: State, rule: fn(PipeChange) -> Bool) -> Bool {
  after.pipes.all_changes(before.pipes, (id, was, now) => {
    rule(PipeChange { was: inside(was), now: inside(now) }) or inside(now) == before.as_agreed(id)
  })
}
