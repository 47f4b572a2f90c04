// Reading bills. What's sent says nothing of the pipe as it is now, which may be someone else's.
import server/backend { User }
import ./access
import ./ledger { Bill }
import ./state { State }

pub data Statement { bill: Bill, to: Text }

export query statement(user: User, db: State, number: Int) -> Statement {
  found = access.bill(db, user, number)
  Statement { bill: found.ledger.bill, to: found.to }
}
