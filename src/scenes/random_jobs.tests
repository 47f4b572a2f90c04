// Plays jobs in random orders against the real server. Ann keeps her own account of what she has
// agreed to, and after each step her report has to match it.
import server/scenarios { TestClient }
import ../../share/digs { Gap }
import ../../share/feet { Stretch, length_of }
import ../../share/terms { Rate, Usd }
import ../county { change_terms }
import ../findings
import ../helpers/counties { anns_pipe }
import ../main { play }
import ../offers { agree_to, decline_offer }
import ../pipe { Details, crack_at, sample_details }
import ../pipes { set_details }
import ../report { Dig, Report }
import ../trench { book_day, close_job, finish_dig, open_trench }

type Spot = Int where 0 <= it < 80
type Position = Int where 0 <= it < 3
type SmallGap = Int where 2 <= it <= 20

type Step =
  | record(Spot)
  | remove(Position)
  | move_line(Spot)
  | set_gap(SmallGap)
  | agree(Position)
  | decline(Position)
  | book
  | open
  | finish(Position)
  | close

test "whatever happens, Ann is only held to what she agreed to" (steps: [Step; 25]) with scenarios {
  set_time_limit(10m)
  play(() => {
    (crew, ann, id) = anns_pipe()
    var agreed = List<(Stretch, Usd)>()
    for step in steps {
      before = ann.send(Server.pipes.report(id))
      if step is :agree(position) and before.digs.get(position)?.private is some(offer) {
        agreed.push((offer.feet, offer.price))
      }

      // A step may be refused with a reason, but a broken rule or a panic would be another kind.
      take_step(crew, ann, before, step) catch refusal { expect refusal.kind is :invalid }
      after = ann.send(Server.pipes.report(id))
      for dig in after.digs { check_dig(dig, after, agreed) }
    }
  })
}

fn take_step(crew: TestClient, ann: TestClient, report: Report, step: Step) {
  id = report.id
  match step {
    :record(foot) => crew.send(Server.findings.record(id, crack_at(foot)))
    :remove(position) => crew.send(Server.findings.remove(id, report.digs.get(position)?.id else 0))
    :move_line(county_line) =>
      set_details(crew, id, Details { ..sample_details("ann"), county_line })
    :set_gap(gap) => change_terms(crew, gap: Gap(gap), rate: Rate(report.terms.rate + 10))
    :agree(position) | :decline(position) if report.digs.get(position)?.private is none => {}
    :agree(position) => agree_to(ann, id, position)
    :decline(position) => decline_offer(ann, id, position)
    :book => book_day(crew, id, "2027-03-09")
    :open => open_trench(crew, id)
    :finish(position) => if position < report.digs.size { finish_dig(crew, id, position) }
    :close => close_job(crew, id)
  }
}

fn check_dig(dig: Dig, report: Report, agreed: [(Stretch, Usd)]) {
  line = report.details.county_line
  expect length_of(dig.private?.feet) + length_of(dig.county) == dig.feet.length()
  if dig.county is some(feet) { expect feet.from >= line }
  if dig.private is some(offer) {
    expect offer.feet.to <= line
    if offer.choice == :agreed { expect agreed.has((offer.feet, offer.price)) }
  }

  if report.job.stage is :closed { expect dig.to_dig is none }
  if dig.finished_at is not none { return }
  for other in report.digs {
    if other.id == dig.id or other.finished_at is not none { continue }
    for a in dig.defects {
      expect other.defects.all(b => (a.finding.at - b.finding.at).abs() >= report.terms.gap)
    }
  }
}
