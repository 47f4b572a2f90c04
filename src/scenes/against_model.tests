// Takes the same steps on the real server and on model.tests. The rules on saving can't tell if a
// fair request is refused, or if the wrong thing is done fairly, and this can.
import calls { Edit, Seen }
import time
import extra/data_table { Query }
import server/scenarios { TestClient, move_clock }
import ../../share/digs { Gap }
import ../../share/plans { Choice }
import ../../share/terms { Minimum, Rate, Terms, Usd }
import ../account { joined, signed_in }
import ../bill_lists
import ../bills { read_bill }
import ../board
import ../county { change_terms }
import ../entries { pay_bill, reverse_entry, waive_bill }
import ../findings { inspect }
import ../history
import ../ledger { Action, Amount }
import ../main { play }
import ../offers
import ../pipe { Details, crack_at, sample_details }
import ../pipes { set_details }
import ../report { Report }
import ../trench { close_job, open_trench, seen_job }
import ./model { Model }

type Spot = Int where 0 <= it < 80
type Number = Int where 1 <= it <= 8
type SmallGap = Int where 2 <= it <= 20

// Counts the unfinished digs from the house, and goes round again if there are too few.
type Position = Int where 0 <= it < 4

// An amount, going by the bill's balance.
type Share = cent | half | all | too_much

type Entry = pay(Share) | waive(Share) | undo(Position)

// At $185 a foot, these are nothing, under 5 ft, just 5 ft, and more than any dig.
table Level | minimum: Minimum {
  zero      | 0
  low       | 900
  even      | 925
  highest   | 10_000
}

// Where the minimum matters most: at the end of a private dig, and on either side of the line.
type NearLine = Int where 30 <= it < 44

type Step =
  | record(Spot)
  | remove(Number)
  | move_line(Spot)
  | transfer
  | set_gap(SmallGap)
  | set_minimum(Level)
  | agree(Position)
  | decline(Position)
  | book
  | open
  | finish(Position)
  | close
  | reopen
  | enter(Position, Entry)
  | pass_days

with scenarios

test "the server does just what the model does" (steps: [Step; 25]) {
  set_time_limit(10m)
  compare(steps)
}

// Random steps seldom get a job as far as its end.
test "the server does just what the model does, once a job is closed" (steps: [Step; 10]) {
  set_time_limit(10m)
  whole_job: List<Step> = [:agree(0), :open, :finish(0), :finish(1), :finish(2), :close]
  compare(whole_job + steps)
}

// Nor do they often open a trench that has agreements.
test "the server does just what the model does, once a trench is open" (steps: [Step; 10]) {
  set_time_limit(10m)
  opening: List<Step> = [:agree(0), :agree(2), :open]
  compare(opening + steps)
}

// Nor do they reach the limit on changes of mind.
test "the server does just what the model does, after many withdrawals" (steps: [Step; 10]) {
  set_time_limit(10m)
  change_of_mind: List<Step> = [:agree(0), :decline(0)]
  withdrawals = List.filled(9, change_of_mind).flat_map(pair => copy pair)
  compare(withdrawals + [Step.agree(1), Step.agree(2), Step.decline(2)] + steps)
}

// Nor do they often leave two homeowners with bills, one of them overdue.
test "the server does just what the model does, once there are bills" (
  steps: [(Position, Entry, Step); 8],
) {
  set_time_limit(10m)
  billing: List<Step> = [
    :agree(0), :open, :finish(0), :pass_days, :transfer, :agree(1), :finish(1), :transfer,
    :pass_days,
  ]
  compare(billing + steps.flat_map(((bill, entry, step)) => [Step.enter(bill, entry), step]))
}

// Nor do they often change a dig that's agreed at the minimum. Removing the defect at 44 ft leaves
// the third dig with no county foot.
test "the server does just what the model does, once there's a minimum" (
  level: Level,
  steps: [(NearLine, Position, Step); 6],
) {
  set_time_limit(10m)
  agreeing: List<Step> = [
    :set_minimum(level),
    :agree(2),
    :remove(6),
    :agree(0),
    :agree(1),
    :agree(2),
  ]
  compare(
    agreeing + steps.flat_map(((foot, dig, step)) => [Step.record(foot), Step.agree(dig), step])
  )
}

fn everyone() -> (TestClient, TestClient, TestClient) {
  (signed_in("admin"), signed_in("ann"), signed_in("bo"))
}

fn compare(steps: [Step]) {
  play(() => {
    var crew = signed_in("admin"), ann = joined("ann"), bo = joined("bo")
    id = inspect(crew, "ann", [3, 6, 20, 33, 38, 44, 70])
    var model = Model {}
    for foot in [3, 6, 20, 33, 38, 44, 70] { _ = model.record(crack_at(Spot(foot))) }
    var report = ann.send(Server.pipes.report(id))
    for step in steps {
      was = copy model
      is_allowed = take_in_model(edit model, step) else continue
      var is_accepted = true
      owner = if report.details.owner_email.local_part == "ann" { copy ann } else { copy bo }
      take_on_server(crew, owner, report, was, step) catch refusal {
        expect refusal.kind is :invalid
        is_accepted = false
      }

      expect is_accepted == is_allowed
      if step is :pass_days { (crew, ann, bo) = everyone() }
      report = crew.send(Server.pipes.report(id))
      check_report(report, model)
      row = crew.send(Server.board.overview(Query {})).page.rows[0]
      expect row.owed == model.charged() + total(model, :agreed)
      lines = crew.send(Server.history.latest(id, 1_000)).lines
      expect lines.reversed().map(line => line.event) == model.history
      check_bills(crew, [("ann", copy ann), ("bo", copy bo)], model)
    }
  })
}

fn dig_day(model: Model) -> time.Date {
  time.Date.parse("2027-03-09")?.plus_days(model.today) else panic("that's a date")
}

// Returns the bill's number too, or none if there are no bills.
fn action_for(model: Model, position: Position, entry: Entry) -> (Int, Action)? {
  bill = try pick(model.bills, position)
  action: Action = match entry {
    :pay(share) => :payment(amount_of(share, bill.balance()))
    :waive(share) => :waiver(amount_of(share, bill.balance()))
    :undo(earlier) => :reversal(earlier)
  }

  (position % model.bills.size + 1, action)
}

fn amount_of(share: Share, balance: Usd) -> Amount {
  cents = match share {
    :cent => 1
    :half => balance.units / 2
    :all => balance.units
    :too_much => balance.units + 1
  }

  Amount(Usd.units(max(cents, 1)))
}

// Returns none if there's no such dig or offer, so that the step can't be tried.
fn take_in_model(edit model: Model, step: Step) -> Bool? {
  match step {
    :record(foot) => model.record(crack_at(foot))
    :remove(number) => model.remove(number)
    :move_line(line) => model.move_line(line)
    :transfer => model.transfer()
    :set_gap(gap) => model.set_terms(terms_with(gap, model))
    :set_minimum(level) =>
      model.set_terms(Terms { gap: Gap(model.gap), rate: Rate(model.rate), minimum: level.minimum })
    :agree(position) | :decline(position) => {
      dig = try pick(model.digs(), position)
      _ = try model.private_feet(dig)
      model.answer(dig, if step is :agree(_) { :agreed } else { :declined })
    }
    :book => model.move_to(:booked(dig_day(model)))
    :open => model.move_to(:open)
    :finish(position) => {
      dig = try pick(model.digs(), position)
      model.finish(dig)
    }
    :close => model.move_to(:closed)
    :reopen => model.move_to(:inspected)
    :enter(position, entry) => {
      (number, action) = try action_for(model, position, entry)
      model.enter(number, action)
    }
    :pass_days => model.pass_days(15)
  }
}

fn take_on_server(crew: TestClient, owner: TestClient, report: Report, model: Model, step: Step) {
  (id, details) = (report.id, report.details)
  unfinished = report.digs.filter(dig => dig.finished_at is none)
  match step {
    :record(foot) => crew.send(Server.findings.record(id, crack_at(foot)))
    :remove(number) => crew.send(Server.findings.remove(id, number))
    :move_line(county_line) => set_details(crew, id, Details { ..details, county_line })
    :transfer => {
      buyer = sample_details(if details.owner_email.local_part == "ann" { "bo" } else { "ann" })
      set_details(crew, id, Details { ..details, owner_email: buyer.owner_email })
    }
    :set_gap(gap) =>
      _ = crew.send(Server.county.set_terms(Edit.of(report.terms, terms_with(gap, model))))
    :set_minimum(level) => change_terms(crew, minimum: level.minimum)
    :agree(position) | :decline(position) => {
      seen = Seen.of(pick(unfinished, position)?.private else panic("the model has that offer"))
      owner.send(
        if step is :agree(_) {
          Server.offers.agree(id, seen)
        } else {
          Server.offers.decline(id, seen)
        }
      )
    }
    :book => crew.send(Server.trench.book(id, seen_job(crew, id), dig_day(model)))
    :open => open_trench(crew, id)
    :finish(position) => {
      dig = pick(unfinished, position) else panic("the model has that dig")
      crew.send(Server.trench.finish(id, Seen.of(dig)))
    }
    :close => close_job(crew, id)
    :reopen => crew.send(Server.trench.reopen(id, seen_job(crew, id)))
    :enter(position, entry) => {
      (number, action) = action_for(model, position, entry) else panic("the model has a bill")
      match action {
        :payment(amount) => pay_bill(crew, amount, number)
        :waiver(amount) => waive_bill(crew, amount, number)
        :reversal(earlier) => reverse_entry(crew, earlier, number)
      }
    }
    :pass_days => move_clock(24h * 15)
  }
}

fn pick<T: Copy>(digs: [T], position: Position) -> T? { digs.get(position % max(digs.size, 1)) }

// Each gap comes with a rate of its own.
fn terms_with(gap: SmallGap, model: Model) -> Terms {
  Terms { gap, rate: Rate(Usd.units(2_525 * gap)), minimum: Minimum(model.minimum) }
}

fn check_report(report: Report, model: Model) {
  (shown, digs) = (report.digs.filter(dig => dig.finished_at is none), model.digs())
  expect report.job.stage == model.stage
  expect (report.terms.gap, report.terms.rate) == (model.gap, model.rate)
  expect report.terms.minimum == model.minimum
  expect shown.map(dig => dig.feet) == digs
  for dig in shown {
    expect dig.private?.feet == model.private_feet(dig.feet)
    offer = dig.private else continue
    expect (offer.choice, offer.price) == (model.choice(dig.feet), model.price(dig.feet))
    expect offer.repaired_before == model.repaired_before(dig.feet)
  }

  expect report.totals.undecided == total(model, none)
  expect report.totals.agreed == total(model, :agreed)
  expect report.totals.charged == model.charged()
}

fn check_bills(crew: TestClient, homeowners: [(Str, TestClient)], model: Model) {
  for i, bill in model.bills {
    shown = read_bill(crew, i + 1)
    expect shown.to == "{bill.to}@example.com" and shown.bill.feet == bill.feet
    expect shown.bill.amount == bill.amount and shown.balance == bill.balance()
    expect shown.lines.map(line => line.action) == bill.entries
  }

  for (name, homeowner) in homeowners {
    (own, theirs) =
      (homeowner.send(Server.bill_lists.mine()), model.bills.filter(it => it.to == name))
    expect own.rows.map(row => row.balance) == theirs.map(bill => bill.balance())
    expect own.totals.overdue == model.overdue(name)
  }

  totals = crew.send(Server.bill_lists.overview(Query {})).totals
  expect totals.billed == model.charges.values().sum()
  expect totals.owed == model.bills.sum(bill => bill.balance())
  expect totals.billed == totals.paid + totals.waived + totals.owed
  expect totals.overdue == model.overdue("ann") + model.overdue("bo")
}

fn total(model: Model, choice: Choice?) -> Usd {
  model.digs().filter(dig => model.choice(dig) == choice).sum(dig => model.price(dig))
}
