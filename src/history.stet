// Reading what has happened to a pipe.
import server/backend { User }
import ./access
import ./account
import ./events { Event }
import ./state { HistoryLine, State }

pub data Line { event: Event, at: Moment, author: Text? }

// `lines` has the newest first.
pub data History { lines: List<Line>, has_older: Bool }

pub type LineCount = Int where 1 <= it <= 100_000

export query latest(user: User, db: State, id: Text, count: LineCount) -> History {
  newest = access.history(db, user, id, count + 1)
  lines = newest[..min(count, newest.size)].map(saved => {
    Line { event: saved.event, at: saved.at, author: author_of(db, saved) }
  })

  History { lines, has_older: newest.size > count }
}

// A homeowner isn't named, since the next one will read this too. Nobody chooses a lapse or an
// extension.
fn author_of(db: State, saved: HistoryLine) -> Text? {
  if saved.event is :agreed(_, _) | :declined(_) | :withdrew(_) | :lapsed(_, _) | :extended(_, _) {
    return none
  }

  account.name_of(db, saved.author_id)
}
