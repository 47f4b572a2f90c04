// Reading what has happened to a pipe.
import server/backend { User }
import ./access
import ./account
import ./events { Event }
import ./state { Entry, State }

pub data Line { event: Event, at: Moment, author: Text? }

// `lines` has the newest first.
pub data History { lines: List<Line>, has_older: Bool }

pub type LineCount = Int where 1 <= it <= 100_000

export query latest(user: User, db: State, id: Text, count: LineCount) -> History {
  entries = access.history(db, user, id, count + 1)
  lines = entries[..min(count, entries.size)].map(entry => {
    Line { event: entry.event, at: entry.at, author: author_of(db, entry) }
  })

  History { lines, has_older: entries.size > count }
}

// A homeowner isn't named, since the next one will read this too. Nobody chooses a lapse or an
// extension.
fn author_of(db: State, entry: Entry) -> Text? {
  if entry.event is :agreed(_, _) | :declined(_) | :withdrew(_) | :lapsed(_, _) | :extended(_, _) {
    return none
  }

  account.name_of(db, entry.author_id)
}
