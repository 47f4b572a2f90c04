// Lists of bills, with their totals.
import fields
import text_search
import extra/data_table { Query, ServerPage }
import server/backend { Now, User }
import ../share/bill_labels { Status }
import ../share/terms { Usd }
import ./access { OpenBill }
import ./board { ShortQuery }
import ./ledger
import ./state { State }

pub data Row {
  number: Int,
  address: Text,
  to: Text,
  due: Moment,
  amount: Usd,
  balance: Usd,
  status: Status,
}

pub Row is fields.Fields

// `overdue` is part of `owed`.
pub data Totals { billed: Usd = 0, paid: Usd = 0, waived: Usd = 0, owed: Usd = 0, overdue: Usd = 0 }

pub data OwnBills { rows: List<Row>, totals: Totals }

export query mine(user: User, db: State, now: Now) -> OwnBills {
  claim if succeeds {
    every row in result.rows { db.people.row(user.id)?.email == row.to }
  }

  bills = access.own_bills(db, user)
  OwnBills { rows: rows_in_order(bills, now), totals: Totals(bills, now) }
}

// The totals are of every bill that the user may see, whatever the page has.
pub data Overview { page: ServerPage<Row>, totals: Totals }

export query overview(user: User, db: State, now: Now, query: Query) -> Overview {
  bills = access.county_bills(db, user)
  short = board.short_query(query)
  rows = matching(rows_in_order(bills, now), short)
  Overview { page: short.page_of(rows), totals: Totals(bills, now) }
}

fn matching(take rows: List<Row>, query: ShortQuery) -> List<Row> {
  (words, statuses) = (query.search_words(), query.filter_values("status"))
  if not statuses.is_empty() { rows.retain(row => statuses.has(row.status.name)) }
  if not words.is_empty() { rows.retain(row => has_words(row, words)) }
  rows
}

fn has_words(row: Row, words: [Text]) -> Bool {
  (number, addresses) = ("{row.number}", text_search.fold("{row.address} {row.to}"))
  if words is ["bill", typed] and is_number(typed, number) { return true }
  words.all(word => addresses.contains(word) or is_number(word, number))
}

// A number has to be whole, or a search for bill 12 would find 120 and 512 too.
fn is_number(word: Str, number: Str) -> Bool { (word.strip_prefix("#") else word) == number }

fn rows_in_order(bills: [OpenBill], now: Moment) -> List<Row> {
  bills.map(found => Row(found, now)).sorted_by(row => (row.due, row.number))
}

fn Row.new(found: OpenBill, now: Moment) -> Row {
  bill = found.ledger.bill
  Row {
    number: bill.number,
    address: bill.address,
    to: found.to,
    due: bill.due,
    amount: bill.amount,
    balance: found.ledger.balance(),
    status: found.ledger.status(now),
  }
}

fn Totals.new(bills: [OpenBill], now: Moment) -> Totals {
  claim adds_up(result, bills, now)

  var totals = Totals {}
  for found in bills {
    (credits, balance) = (found.ledger.credits(), found.ledger.balance())
    totals.billed += found.ledger.bill.amount
    totals.paid += credits.paid
    totals.waived += credits.waived
    totals.owed += balance
    if found.ledger.status(now) is :overdue { totals.overdue += balance }
  }

  totals
}

spec fn adds_up(totals: Totals, bills: [OpenBill], now: Moment) -> Bool {
  totals.billed.units == bills.sum(it => it.ledger.bill.amount.units)
    and totals.paid.units == bills.sum(it => ledger.cents_paid(it.ledger.entries))
    and totals.waived.units == bills.sum(it => ledger.cents_waived(it.ledger.entries))
    and totals.owed.units == bills.sum(it => it.ledger.cents_owed())
    and totals.overdue.units
      == bills.sum(it => if it.ledger.is_overdue(now) { it.ledger.cents_owed() } else { 0 })
}
