// Every pipe is saved through here, so no mutation can forget to lapse an agreement,
// to add to the history or to tell the homeowner.
import server/backend { Tx }
import server/private_rows { Private }
import ./events { Event }
import ./notices
import ./pipe { Pipe }
import ./state { HistoryLine, State, has_new_line }

pub fn save(edit db: State, edit tx: Tx, id: Str, take pipe: Pipe, take events: List<Event>) {
  claim db.pipe(id) is some(saved) and saved.is_what_stands_of(pipe, db.gap)
  claim db.pipes.row(id)?.owner == pipe.owner()
  claim db.pipes.differs_only_at(old db.pipes, id)
  claim if (old db).is_valid()
      and pipe.has_one_answer_each()
      and not pipe.is_closed_with_answers() {
    db.is_valid()
  }

  // Each event gets a line, and so does each agreement that lapses.
  claim db.has_history_of(old db)
  claim every event in events { has_new_line(id, event, old db, db) }
  claim every answer in pipe.answers {
    if answer.choice is :agreed and not pipe.plan(db.gap).upholds(answer) {
      has_new_line(id, :lapsed(answer.feet, answer.price()), old db, db)
    }
  }

  for answer in pipe.lapse_answers(db.gap) { events.push(:lapsed(answer.feet, answer.price())) }
  prove every answer in (old pipe).answers {
    if answer.choice is :agreed and not pipe.answers.has(answer) {
      events.has(:lapsed(answer.feet, answer.price()))
    }
  }

  prove pipe.answers_fit(db.gap)
  add_lines(edit db, tx, id, events)
  notices.queue(edit tx, id, pipe, events)
  db.pipes.put(id, Private(pipe.owner(), pipe))

  // The other rows haven't changed, so this is all that it takes to keep the State valid.
  prove if (old pipe).has_one_answer_each() and not (old pipe).is_closed_with_answers() {
    state.is_valid_row(db.pipes.row(id), db.gap)
  }
}

fn add_lines(edit db: State, tx: Tx, id: Str, events: [Event]) {
  claim db.has_history_of(old db)
  claim every event in events { has_new_line(id, event, old db, db) }

  for done, event in events {
    invariant db.has_history_of(old db)
    invariant every added in events[..done] { has_new_line(id, added, old db, db) }

    line = HistoryLine { event, at: tx.now, author_id: tx.user_id }
    db.history.insert((id, db.history.count_under(id)), Private(id, line))
  }
}
