import calls { Edit }
import time
import server/scenarios { TestClient, checkpoint, kill, move_clock, start }
import ../share/feet { Foot }
import ../share/terms { Terms }
import ./account { joined, signed_in }
import ./bill_lists
import ./county
import ./findings { inspect }
import ./main { play }
import ./offers { agree_to }
import ./people { give_role }
import ./pipe { Details, crack_at, sample_details }
import ./pipes { set_details }
import ./trench { finish_dig, open_trench }

with scenarios

// A time in 2027, such as "06-01T09:00".
pub fn at(day_and_time: Str) -> Moment {
  time.parse("2027-{day_and_time}:00Z") else panic("that isn't a time")
}

// A session ends within a month, so sign in again after a long jump.
pub fn jump_to(moment: Moment) { move_clock(Duration.from_ms(moment.ms() - checkpoint().at)) }

pub fn elm_st(owner: Str) -> Details { Details { ..sample_details(owner), address: "12 Elm St" } }

// Returns the admin, Ann, and her pipe's id, just after bill 1 was issued for $740 on June 1 at
// 9:00.
pub fn anns_bill() -> (TestClient, TestClient, Text) {
  jump_to(at("06-01T08:00"))
  (admin, ann) = (signed_in("admin"), joined("ann"))
  id = inspect(admin, "ann", [36, 44])
  set_details(admin, id, elm_st("ann"))
  agree_to(ann, id)
  open_trench(admin, id)
  jump_to(at("06-01T09:00"))
  finish_dig(admin, id)
  (admin, ann, id)
}

// Repairs a new pipe's private feet from the first crack through the last, which issues a bill.
pub fn bill_for(crew: TestClient, owner: TestClient, details: Details, cracks: [Foot]) {
  id = crew.send(Server.pipes.add(details))
  for foot in cracks { crew.send(Server.findings.record(id, crack_at(foot))) }
  agree_to(owner, id)
  open_trench(crew, id)
  finish_dig(crew, id)
}

pub fn read_bill(person: TestClient, number: Int = 1) -> Statement {
  person.send(Server.bills.statement(number))
}

pub fn gist(statement: Statement) -> Text {
  Bill { number, address, feet, rate, amount, .. } = statement.bill
  "{number}: {statement.to}, {address}, {feet.label()} at {rate} is {amount}"
}

test "each charge gets one bill, at the rate that was agreed, which outlasts a restart" {
  play(() => {
    (crew, ann) = (signed_in("admin"), joined("ann"))
    id = inspect(crew, "ann", [12, 36, 44, 70])
    for position in [0, 1] { agree_to(ann, id, position) }
    dearer = Edit.of(Terms { gap: 10, rate: 185 }, Terms { gap: 10, rate: 200 })
    _ = crew.send(Server.county.set_terms(dearer))
    open_trench(crew, id)
    for position in [2, 1, 0] { finish_dig(crew, id, position) }

    issued = [read_bill(ann, 1), read_bill(ann, 2)]
    expect issued.map(gist) == [
      "1: ann@example.com, 12 ann Lane, 36–40 ft at 185.00 is 740.00",
      "2: ann@example.com, 12 ann Lane, 12–13 ft at 185.00 is 185.00",
    ]

    expect ann.send(Server.bill_lists.mine()).totals.owed == 925
    kill()
    start([])
    expect [read_bill(ann, 1), read_bill(ann, 2)] == issued
    for number in [0, 3] {
      expect read_bill(crew, number) fails e and e.kind is :not_found
    }
  })
}

test "a bill is due exactly 30 days after its dig was finished" {
  play(() => {
    (_, ann, id) = anns_bill()
    bill = read_bill(ann).bill
    expect ann.send(Server.pipes.report(id)).digs[0].finished_at == bill.issued_at
    expect bill.due - bill.issued_at == 24h * 30 and 0s <= bill.due - at("07-01T09:00") < 1s
  })
}

test "a seller keeps her bill as it was, and the buyer can't tell that it exists, even as crew" {
  play(() => {
    ((admin, ann, id), _) = (anns_bill(), joined("bo"))
    issued = read_bill(ann)
    set_details(admin, id, Details { ..sample_details("bo"), address: "12 Elm Street" })
    expect ann.send(Server.pipes.report(id)) fails e and e.kind is :not_found
    expect read_bill(ann) == issued and read_bill(admin).bill == issued.bill
    expect issued.bill.address == "12 Elm St"

    for stranger in [joined("mal"), give_role("bo", each(:homeowner, :crew, :admin))] {
      replies = [1, 99].map(number => stranger.post_call(Server.bills.statement(number)))
      expect replies[0].status() == 404 and replies[1].status() == 404
      expect replies[0].body == replies[1].body
    }
  })
}

test "a buyer on the crew sees the seller's bill once he has sold the home in turn" {
  play(() => {
    ((admin, _, id), _) = (anns_bill(), joined("bo"))
    bo = give_role("bo", :crew)
    set_details(admin, id, elm_st("bo"))
    expect read_bill(bo) fails e and e.kind is :not_found
    set_details(admin, id, elm_st("cy"))
    expect read_bill(bo).to == "ann@example.com"
  })
}
