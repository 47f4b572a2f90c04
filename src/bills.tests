import server/scenarios { TestClient, kill, start }
import ./account { joined }
import ./bill_lists
import ./county { change_terms }
import ./helpers/clock { at }
import ./helpers/counties { anns_bill, anns_pipe }
import ./main { play }
import ./offers { agree_to }
import ./people { give_role }
import ./pipe { Details, elm_st, sample_details }
import ./pipes { set_details }
import ./trench { finish_dig, open_trench }

with scenarios

pub fn read_bill(person: TestClient, number: Int = 1) -> Statement {
  person.send(Server.bills.statement(number))
}

pub fn gist(statement: Statement) -> Text {
  Bill { number, address, feet, rate, amount, .. } = statement.bill
  "{number}: {statement.to}, {address}, {feet.label()} at {rate} is {amount}"
}

test "each charge gets one bill, at the rate that was agreed, which outlasts a restart" {
  play(() => {
    (crew, ann, id) = anns_pipe([12, 36, 44, 70])
    for position in [0, 1] { agree_to(ann, id, position) }
    change_terms(crew, rate: 200)
    open_trench(crew, id)
    for position in [2, 1, 0] { finish_dig(crew, id, position) }

    issued = [read_bill(ann, 1), read_bill(ann, 2)]
    expect issued.map(gist) == [
      "1: ann@example.com, 12 ann Lane, 36–40 ft at 185.00 is 740.00",
      "2: ann@example.com, 12 ann Lane, 12–13 ft at 185.00 is 185.00",
    ]

    expect ann.send(Server.bill_lists.mine()).totals.owed == 925
    kill()
    start([])
    expect [read_bill(ann, 1), read_bill(ann, 2)] == issued
    for number in [0, 3] {
      expect read_bill(crew, number) fails e and e.kind is :not_found
    }
  })
}

test "a bill is due exactly 30 days after its dig was finished" {
  play(() => {
    (_, ann, id) = anns_bill()
    bill = read_bill(ann).bill
    expect ann.send(Server.pipes.report(id)).digs[0].finished_at == bill.issued_at
    expect bill.due - bill.issued_at == 24h * 30 and 0s <= bill.due - at("07-01T09:00") < 1s
  })
}

test "a seller keeps her bill as it was, and the buyer can't tell that it exists, even as crew" {
  play(() => {
    ((admin, ann, id), _) = (anns_bill(), joined("bo"))
    issued = read_bill(ann)
    set_details(admin, id, Details { ..sample_details("bo"), address: "12 Elm Street" })
    expect ann.send(Server.pipes.report(id)) fails e and e.kind is :not_found
    expect read_bill(ann) == issued and read_bill(admin).bill == issued.bill
    expect issued.bill.address == "12 Elm St"

    for stranger in [joined("mal"), give_role("bo", each(:homeowner, :crew, :admin))] {
      replies = [1, 99].map(number => stranger.post_call(Server.bills.statement(number)))
      expect replies[0].status() == 404 and replies[1].status() == 404
      expect replies[0].body == replies[1].body
    }
  })
}

test "a buyer on the crew sees the seller's bill once he has sold the home in turn" {
  play(() => {
    ((admin, _, id), _) = (anns_bill(), joined("bo"))
    bo = give_role("bo", :crew)
    set_details(admin, id, elm_st("bo"))
    expect read_bill(bo) fails e and e.kind is :not_found
    set_details(admin, id, elm_st("cy"))
    expect read_bill(bo).to == "ann@example.com"
  })
}
