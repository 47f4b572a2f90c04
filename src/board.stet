// The crew's table of pipes. A county has thousands, so the server searches, sorts and pages them.
import calls
import fields
import text_search
import time
import extra/data_table { Query, ServerPage }
import extra/text_order
import server/backend { User }
import ../share/board_labels { Phase, Reply }
import ../share/feet { Distance, Length, Stretch, length_of }
import ../share/terms { Usd }
import ./access
import ./pipe { Stage }
import ./report { Dig, Report }
import ./state { State }

// `owed` is what the homeowner has agreed to, whether or not it's been dug yet.
pub data Row {
  id: Text,
  address: Text,
  owner_name: Text,
  phase: Phase,
  day: time.Date?,
  reply: Reply,
  feet_to_dig: Int,
  owed: Usd,
  length: Length,
  county_line: Distance,
  unfinished: List<Stretch>,
}

pub Row is fields.Fields

// The counts are of every pipe, whatever the page has.
pub data Board { page: ServerPage<Row>, open: Int, booked: Int, waiting: Int, feet_to_dig: Int }

// Reading a query takes time that grows with the square of its length. This leaves room for the
// longest address and name, with every filter.
pub type ShortQuery = Query where it.search.size + it.filter.size + it.sort.size <= 2_000

pub fn short_query(query: Query) -> ShortQuery {
  ShortQuery.of(query) else fail calls.invalid("That search is too long.")
}

export query overview(user: User, db: State, query: Query) -> Board {
  short = short_query(query)
  rows = access.pipes(db, user).map((id, pipe) => {
    Row(Report(id, pipe, db.terms(), is_mine: access.is_homeowner(db, user, pipe.details)))
  })

  Board {
    page: short.page_of(in_order(matching(rows, short), short)),
    open: rows.count(row => row.phase is :open),
    booked: rows.count(row => row.phase is :booked),
    waiting: rows.count(row => row.reply is :lapsed | :waiting),
    feet_to_dig: rows.sum(row => row.feet_to_dig),
  }
}

fn Row.new(report: Report) -> Row {
  Row {
    id: report.id,
    address: report.details.address,
    owner_name: report.details.owner_name,
    phase: phase_of(report.job.stage),
    day: if report.job.stage is :booked(day) { day } else { none },
    reply: reply_to(report.digs),
    feet_to_dig: report.digs.sum(dig => Int(length_of(dig.to_dig))),
    owed: report.totals.agreed + report.totals.charged,
    length: report.details.length,
    county_line: report.details.county_line,
    unfinished: report.job.unfinished,
  }
}

table phase_of(stage: Stage) -> Phase {
  :inspected => :inspected
  :booked(_) => :booked
  :open      => :open
  :closed    => :closed
}

// Of a homeowner's answers, this is the one that the crew most need to know about.
fn reply_to(digs: [Dig]) -> Reply {
  offers = digs.filter(dig => not dig.is_inherited).filter_map(dig => dig.private)
  if digs.any(dig => not dig.lapses.is_empty()) { return :lapsed }
  if offers.any(offer => offer.choice is none) { return :waiting }
  if offers.any(offer => offer.choice == :agreed) { return :agreed }
  if offers.is_empty() { :not_needed } else { :not_agreed }
}

fn matching(rows: [Row], query: ShortQuery) -> List<Row> {
  words = query.search_words()
  (phases, replies) = (query.filter_values("phase"), query.filter_values("reply"))
  rows.filter(row => {
    words.all(word => text_search.contains("{row.address} {row.owner_name}", word))
      and (phases.is_empty() or phases.has(row.phase.name))
      and (replies.is_empty() or replies.has(row.reply.name))
  })
}

fn in_order(take rows: List<Row>, query: ShortQuery) -> List<Row> {
  order = query.order("phase")
  match order.field {
    "address" => text_order.sort_by(edit rows, row => row.address)
    "reply" => rows.sort_by(row => Int(row.reply))
    "feet_to_dig" => rows.sort_by(row => row.feet_to_dig)
    "owed" => rows.sort_by(row => row.owed)
    else => rows.sort_by(row => (Int(row.phase), row.day.map(day => "{day}") else ""))
  }

  if order.is_descending { rows.reverse() }
  rows
}
