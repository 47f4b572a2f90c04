// What's true of every saved pipe. `State.invariants` tests it, and the rules' proofs rely on it.
part of state

pub spec fn State.is_valid(self) -> Bool {
  opaque

  every id: Text { is_valid_row(@pipes.row(id), @gap) }
}

fn State.has_valid_pipes(self) -> Bool {
  claim result == @is_valid()

  @pipes.all().values().all(row => is_valid_row(row, @gap))
}

pub proof fn new_state_is_valid() { claim State {}.is_valid() }

pub fn is_valid_row(row: Private<Pipe>?, gap: Gap) -> Bool {
  is_filed_right(row)
    and answers_fit(row, gap)
    and has_one_answer_each(row)
    and is_clear_if_closed(row)
}

fn is_filed_right(row: Private<Pipe>?) -> Bool { row?.owner == inside(row)?.owner() }
fn has_one_answer_each(row: Private<Pipe>?) -> Bool { inside(row)?.has_one_answer_each() else true }
fn is_clear_if_closed(row: Private<Pipe>?) -> Bool { inside(row)?.is_closed_with_answers() != true }
fn answers_fit(row: Private<Pipe>?, gap: Gap) -> Bool { rules.answers_fit(inside(row), gap) }
