// Takes the same steps on the real server and on model.tests. The rules on saving can't tell if a
// fair request is refused, or if the wrong thing is done fairly, and this can.
import calls { Edit, Seen }
import time
import extra/data_table { Query }
import server/scenarios { TestClient }
import ../../share/terms { Rate, Terms, Usd }
import ../account { joined, signed_in }
import ../board
import ../county
import ../findings { inspect }
import ../history
import ../main { play }
import ../offers
import ../pipe { Choice, Details, crack_at, sample_details }
import ../pipes { set_details }
import ../report { Report }
import ../trench { close_job, open_trench, seen_job }
import ./model { Model }

type Spot = Int where 0 <= it < 80
type Number = Int where 1 <= it <= 8
type SmallGap = Int where 2 <= it <= 20

// Counts the unfinished digs from the house, and goes round again if there are too few.
type Position = Int where 0 <= it < 4

type Step =
  | record(Spot)
  | remove(Number)
  | move_line(Spot)
  | transfer
  | set_gap(SmallGap)
  | agree(Position)
  | decline(Position)
  | book
  | open
  | finish(Position)
  | close
  | reopen

with scenarios

test "the server does just what the model does" (steps: [Step; 25]) {
  set_time_limit(10m)
  compare(steps)
}

// Random steps seldom get a job as far as its end.
test "the server does just what the model does, once a job is closed" (steps: [Step; 10]) {
  set_time_limit(10m)
  whole_job: List<Step> = [:agree(0), :open, :finish(0), :finish(1), :finish(2), :close]
  compare(whole_job + steps)
}

// Nor do they often open a trench that has agreements.
test "the server does just what the model does, once a trench is open" (steps: [Step; 10]) {
  set_time_limit(10m)
  opening: List<Step> = [:agree(0), :agree(2), :open]
  compare(opening + steps)
}

// Nor do they reach the limit on changes of mind.
test "the server does just what the model does, after many withdrawals" (steps: [Step; 10]) {
  set_time_limit(10m)
  change_of_mind: List<Step> = [:agree(0), :decline(0)]
  withdrawals = List.filled(9, change_of_mind).flat_map(pair => copy pair)
  compare(withdrawals + [Step.agree(1), Step.agree(2), Step.decline(2)] + steps)
}

fn compare(steps: [Step]) {
  play(() => {
    (crew, ann, bo) = (signed_in("admin"), joined("ann"), joined("bo"))
    id = inspect(crew, "ann", [3, 6, 20, 33, 38, 44, 70])
    var model = Model {}
    for foot in [3, 6, 20, 33, 38, 44, 70] { _ = model.record(crack_at(Spot(foot))) }
    var report = ann.send(Server.pipes.report(id))
    for step in steps {
      is_fair = take_in_model(edit model, step) else continue
      var is_accepted = true
      owner = if report.details.owner_email.local_part == "ann" { copy ann } else { copy bo }
      take_on_server(crew, owner, report, step) catch refusal {
        expect refusal.kind is :invalid
        is_accepted = false
      }

      expect is_accepted == is_fair
      report = crew.send(Server.pipes.report(id))
      check_report(report, model)
      row = crew.send(Server.board.overview(Query {})).page.rows[0]
      expect row.owed == model.bill() + total(model, :agreed)
      lines = crew.send(Server.history.latest(id, 1_000)).lines
      expect lines.reversed().map(line => line.event) == model.history
    }
  })
}

fn dig_day() -> time.Date { time.Date.parse("2027-03-09") else panic("that's a date") }

// Returns none if there's no such dig or offer, so that the step can't be tried.
fn take_in_model(edit model: Model, step: Step) -> Bool? {
  match step {
    :record(foot) => model.record(crack_at(foot))
    :remove(number) => model.remove(number)
    :move_line(line) => model.move_line(line)
    :transfer => model.transfer()
    :set_gap(gap) => model.set_terms(terms_with(gap))
    :agree(position) | :decline(position) => {
      dig = try pick(model.digs(), position)
      _ = try model.private_feet(dig)
      model.answer(dig, if step is :agree(_) { :agreed } else { :declined })
    }
    :book => model.move_to(:booked(dig_day()))
    :open => model.move_to(:open)
    :finish(position) => {
      dig = try pick(model.digs(), position)
      model.finish(dig)
    }
    :close => model.move_to(:closed)
    :reopen => model.move_to(:inspected)
  }
}

fn take_on_server(crew: TestClient, owner: TestClient, report: Report, step: Step) {
  (id, details) = (report.id, report.details)
  unfinished = report.digs.filter(dig => dig.finished_at is none)
  match step {
    :record(foot) => crew.send(Server.findings.record(id, crack_at(foot)))
    :remove(number) => crew.send(Server.findings.remove(id, number))
    :move_line(county_line) => set_details(crew, id, Details { ..details, county_line })
    :transfer => {
      buyer = sample_details(if details.owner_email.local_part == "ann" { "bo" } else { "ann" })
      set_details(crew, id, Details { ..details, owner_email: buyer.owner_email })
    }
    :set_gap(gap) => _ = crew.send(Server.county.set_terms(Edit.of(report.terms, terms_with(gap))))
    :agree(position) | :decline(position) => {
      seen = Seen.of(pick(unfinished, position)?.private else panic("the model has that offer"))
      owner.send(
        if step is :agree(_) {
          Server.offers.agree(id, seen)
        } else {
          Server.offers.decline(id, seen)
        }
      )
    }
    :book => crew.send(Server.trench.book(id, seen_job(crew, id), dig_day()))
    :open => open_trench(crew, id)
    :finish(position) => {
      dig = pick(unfinished, position) else panic("the model has that dig")
      crew.send(Server.trench.finish(id, Seen.of(dig)))
    }
    :close => close_job(crew, id)
    :reopen => crew.send(Server.trench.reopen(id, seen_job(crew, id)))
  }
}

fn pick<T: Copy>(digs: [T], position: Position) -> T? { digs.get(position % max(digs.size, 1)) }

// Each gap comes with a rate of its own.
fn terms_with(gap: SmallGap) -> Terms { Terms { gap, rate: Rate(Usd.units(2_525 * gap)) } }

fn check_report(report: Report, model: Model) {
  (shown, digs) = (report.digs.filter(dig => dig.finished_at is none), model.digs())
  expect report.job.stage == model.stage
  expect (report.terms.gap, report.terms.rate) == (model.gap, model.rate)
  expect shown.map(dig => dig.feet) == digs
  for dig in shown {
    expect dig.private?.feet == model.private_feet(dig.feet)
    offer = dig.private else continue
    expect (offer.choice, offer.price) == (model.choice(dig.feet), model.price(dig.feet))
    expect offer.repaired_before == model.repaired_before(dig.feet)
  }

  expect report.totals.undecided == total(model, none)
  expect report.totals.agreed == total(model, :agreed)
  expect report.totals.charged == model.bill()
}

fn total(model: Model, choice: Choice?) -> Usd {
  model.digs().filter(dig => model.choice(dig) == choice).sum(dig => model.price(dig))
}
