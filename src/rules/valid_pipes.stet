// The rules that every saved pipe keeps, whichever release saved it. The other rules' proofs rely
// on these.
part of state

fn guard_valid_pipes(before: State, after: State, edit checks: saved_state.Checks) {
  State { pipes, gap, .. } = after

  are_filed = pipes.all_changes(before.pipes, (_, _, row) => is_filed_right(row))
  checks.guard_rule("a pipe is private to the homeowner that it names", are_filed)

  all_fit = pipes.all_changes(before.pipes, (_, _, row) => answers_fit(row, gap))
  checks.guard_rule("an answer lapses when its feet or its agreed price change", all_fit)

  fit_new_gap = gap == before.gap or pipes.all().values().all(row => answers_fit(row, gap))
  checks.guard_rule(
    "an answer lapses when a new gap changes its feet or its agreed price",
    fit_new_gap,
  )

  one_each = pipes.all_changes(before.pipes, (_, _, row) => has_one_answer_each(row))
  checks.guard_rule("an offer has one answer at most", one_each)

  are_clear = pipes.all_changes(before.pipes, (_, _, row) => is_clear_if_closed(row))
  checks.guard_rule("a closed job has no answers", are_clear)

  // At a start `before` is empty, and this tests exactly what the proofs take for granted.
  are_valid = before.pipes.size() > 0 or after.has_valid_pipes()
  checks.guard_rule("the saved pipes are valid", are_valid)
}

pub spec fn State.is_valid(self) -> Bool {
  opaque

  every id: Text { is_valid_row(@pipes.row(id), @gap) }
}

fn State.has_valid_pipes(self) -> Bool {
  claim result == @is_valid()

  @pipes.all().values().all(row => is_valid_row(row, @gap))
}

pub proof fn new_state_is_valid() { claim State {}.is_valid() }

pub fn is_valid_row(row: Private<Pipe>?, gap: Gap) -> Bool {
  is_filed_right(row)
    and answers_fit(row, gap)
    and has_one_answer_each(row)
    and is_clear_if_closed(row)
}

fn is_filed_right(row: Private<Pipe>?) -> Bool { row?.owner == inside(row)?.owner() }
fn has_one_answer_each(row: Private<Pipe>?) -> Bool { inside(row)?.has_one_answer_each() else true }
fn is_clear_if_closed(row: Private<Pipe>?) -> Bool { inside(row)?.is_closed_with_answers() != true }
fn answers_fit(row: Private<Pipe>?, gap: Gap) -> Bool { inside(row)?.answers_fit(gap) else true }
