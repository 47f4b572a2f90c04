// The rules for a pipe's history.
part of state

fn guard_history(before: State, after: State, edit tx: saved_state.Tx) {
  spec starts_valid = before.is_valid() and not tx.skips_proof
  State { pipes, history, gap, .. } = after

  is_intact = history.all_old_rows(before.history, _ => false)
  kept_history = tx.keeps_rule("a pipe's history is only ever added to", is_intact)
  proved require kept_history

  are_recorded = pipes.all_changes(before.pipes, (id, was, now) => {
    owed = PipeChange { was: inside(was), now: inside(now) }.lines_owed(gap)
    owed.all(event => finds_new_line(id, event, before, after))
  })

  tx.guard_rule("each agreement, lapse and charge gets its line of history", are_recorded)
  proved require if starts_valid { are_recorded }

  // Nobody can open a pipe's history once the pipe has gone.
  stay_readable = pipes.all_changes(before.pipes, (id, _, now) => {
    now is not none or not after.was_ever_agreed(id)
  })

  tx.guard_rule("a pipe that anyone has agreed on is never removed", stay_readable)
  proved require if starts_valid { stay_readable }
}

// The history gets a line for each agreement that's made, is extended or ends, and for each dig and
// its charge.
pub fn PipeChange.lines_owed(self, gap: Gap) -> List<Event> {
  // Other rules see to it that a pipe isn't added or removed with an agreement or a finished dig.
  (some(was), some(now)) = (@was, @now) else return []
  finished = now.repairs[min(was.repairs.size, now.repairs.size)..]
  made = now.answers.filter(answer => answer.choice is :agreed and not was.answers.has(answer))
  ended = was.answers.filter(answer => {
    answer.choice is :agreed
      and not now.answers.has(answer)
      and not finished.any(repair => repair.agreement == answer)
      and not made.any(later => @extends(answer, later))
  })

  (is_transferred, plan) = (was.details.owner_email != now.details.owner_email, now.plan(gap))
  made.map(answer => @making_of(answer))
    + ended.map(answer => ending_of(answer, is_transferred, plan))
    + finished.map(repair => Event.finished(repair.feet, repair.agreement?.price()))
}

pub fn PipeChange.making_of(self, agreement: Answer) -> Event {
  (feet, price) = (agreement.feet, agreement.price())
  if @is_extension(agreement) { :extended(feet, price) } else { :agreed(feet, price) }
}

// How an agreement ended, if it wasn't by its dig being finished.
fn ending_of(agreement: Answer, is_transferred: Bool, plan: Plan) -> Event {
  if is_transferred { return :transferred }
  if plan.upholds(agreement) { return :withdrew(agreement.feet) }
  :lapsed(agreement.feet, agreement.price())
}

fn finds_new_line(id: Str, event: Event, before: State, after: State) -> Bool {
  claim result == has_new_line(id, event, before, after)

  for row in after.history.all().under(id).reversed() {
    if not before.history.has(row.key()) and event_in(row.value(), id) == event { return true }
  }

  false
}

fn event_in(row: Private<HistoryLine>?, pipe_id: Str) -> Event? { line_in(try row, pipe_id)?.event }

fn line_in(row: Private<HistoryLine>, pipe_id: Str) -> HistoryLine? {
  row.read(private_rows.read_as(pipe_id))
}
