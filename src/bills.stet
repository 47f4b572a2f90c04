// Reading bills. What's sent says nothing of the pipe as it is now, which may be someone else's.
import server/backend { Now, User }
import ../share/bill_labels { Status }
import ../share/terms { Usd }
import ./access
import ./account
import ./ledger { Action, Bill, Charge, Credits, Ledger }
import ./report
import ./state { State }

// Entries are only ever added, so this differs after each one, even if the balance comes back.
pub data Revision { entries: Int }

pub fn Revision.new(ledger: Ledger) -> Revision { Revision { entries: ledger.entries.size } }

pub data Line {
  key position: Int,
  action: Action,
  reason: Text,
  at: Moment,
  author: Text,
  is_reversed: Bool,
}

// `lines` has the oldest first. `may_adjust` is for waivers and reversals.
pub data Statement {
  bill: Bill,
  to: Text,
  lines: List<Line>,
  credits: Credits,
  balance: Usd,
  status: Status,
  revision: Revision,
  may_record: Bool,
  may_adjust: Bool,
}

export query statement(user: User, db: State, now: Now, number: Int) -> Statement {
  claim if succeeds {
    result.bill.number == number and any charge: Charge {
      access.visible_bill(db, user, charge) is some(saved)
        and (result.bill, result.to) == (saved.ledger.bill, saved.to)
        and result.balance.units == saved.ledger.cents_owed()
        and (result.status is :overdue) == saved.ledger.is_overdue(now)
    }
  }

  found = access.bill(db, user, number)
  Statement {
    bill: found.ledger.bill,
    to: found.to,
    lines: lines_of(db, found.ledger),
    credits: found.ledger.credits(),
    balance: found.ledger.balance(),
    status: found.ledger.status(now),
    revision: Revision(found.ledger),
    may_record: access.may_record(db, user, found),
    may_adjust: access.may_adjust(db, user, found),
  }
}

fn lines_of(db: State, ledger: Ledger) -> List<Line> {
  reversed = ledger.reversed()
  List.filled_by(ledger.entries.size, position => {
    entry = ledger.entries[position]
    Line {
      position,
      action: entry.action,
      reason: entry.reason,
      at: entry.at,
      author: account.name_of(db, entry.author_id),
      is_reversed: reversed.has(position),
    }
  })
}

pub data Link { dig_id: Int, number: Int }

// The bills of a pipe's finished digs, leaving out any that the user may not see.
export query of_digs(user: User, db: State, id: Text) -> List<Link> {
  claim if succeeds {
    every link in result {
      any position: Int {
        access.visible_bill(db, user, (id, position))?.ledger.bill.number == link.number
      }
    }
  }

  var links = List<Link>()
  for position, repair in access.pipe(db, user, id).repairs {
    found = access.open_bill(db, user, (id, position)) else continue
    links.push(Link { dig_id: report.dig_id(repair.defects), number: found.ledger.bill.number })
  }

  links
}
