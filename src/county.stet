// The gap and the rate, which an admin sets for the whole county.
import calls { Edit }
import server/backend { Tx, User }
import ../share/digs { Gap }
import ../share/terms { Terms }
import ./access
import ./saving
import ./state { State }

export query current_terms(user: User, db: State) -> Terms {
  access.check_is_admin(user)
  db.terms()
}

// How many agreements would lapse if this became the gap.
export query would_lapse(user: User, db: State, gap: Gap) -> Int {
  access.check_is_admin(user)
  access.pipes(db, user).values().sum(pipe => pipe.lapsing(gap).size)
}

export mutation set_terms(user: User, edit db: State, edit tx: Tx, change: Edit<Terms>) -> Terms {
  access.check_is_admin(user)
  old_gap = db.gap
  Terms { gap, rate } = change.over(db.terms())
  (db.gap, db.rate) = (gap, rate)
  for id, pipe in access.pipes(db, user) {
    if pipe.digs(gap) != pipe.digs(old_gap) {
      saving.save(edit db, edit tx, id, pipe, [:regrouped(gap)])
    }
  }

  db.terms()
}
