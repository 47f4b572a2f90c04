import json
import tasks
import server/scenarios { TestClient }
import ./account { joined }
import ./bills { read_bill }
import ./helpers/counties { anns_bill }
import ./history
import ./main { play }
import ./people { give_role, invited }
import ./pipe { elm_st }
import ./pipes { set_details }

with scenarios

pub fn seen_bill(person: TestClient, number: Int = 1) -> Seen<Revision> {
  Seen.of(read_bill(person, number).revision)
}

pub fn pay_bill(crew: TestClient, amount: Amount, number: Int = 1) {
  crew.send(Server.entries.pay(number, seen_bill(crew, number), amount, "check 1041"))
}

pub fn waive_bill(admin: TestClient, amount: Amount, number: Int = 1) {
  admin.send(Server.entries.waive(number, seen_bill(admin, number), amount, "hardship"))
}

pub fn reverse_entry(admin: TestClient, position: Int, number: Int = 1) {
  admin.send(Server.entries.undo(number, seen_bill(admin, number), position, "bounced"))
}

// Sends a payment that the page couldn't, as the bill's second entry.
fn post_payment(crew: TestClient, amount: Str, reason: Str) -> Int {
  fields = `"number": 1, "seen": {"entries": 1}, "amount": ` + amount
  crew.post("/_calls/entries/pay", "\{{fields}, \"reason\": {json.encode(Text(reason))}}").status()
}

test "payments bring a bill down to $0 and no further, and leave the pipe alone" {
  play(() => {
    ((_, ann, id), (crew, _)) = (anns_bill(), invited("cruz", :crew))
    (report, lines) = (ann.send(Server.pipes.report(id)), ann.send(Server.history.latest(id, 99)))
    pay_bill(crew, 200.50)
    expect read_bill(ann).balance == 539.50
    expect pay_bill(crew, 539.51) fails e and e.message == "That's more than the balance."
    for amount in ["0", "-5", "1.005", `"1.005"`] {
      expect post_payment(crew, amount, "cash") == 400
    }

    for reason in ["", " \u{a0}", "\u{200e}\u{ad}", "é".repeat(101)] {
      expect post_payment(crew, "10", reason) == 400
    }

    expect pay_bill(ann, 10) fails e and e.kind is :forbidden
    expect post_payment(crew, "539.50", "é".repeat(100)) == 200
    expect pay_bill(crew, 0.01) fails e and e.message == "That's more than the balance."

    settled = read_bill(ann)
    expect settled.status is :settled and settled.balance == 0
    expect settled.lines.map(line => line.action) == [:payment(200.50), :payment(539.50)]
    expect settled.lines[0].reason == "check 1041" and settled.lines[0].author == "cruz"
    expect ann.send(Server.pipes.report(id)) == report and report.totals.charged == 740
    expect ann.send(Server.history.latest(id, 99)) == lines
  })
}

test "of two payments from the same screen one is saved, and a reversal doesn't bring that screen back" {
  play(() => {
    (admin, ann, _) = anns_bill()
    crew = [invited("cruz", :crew).0, invited("cy", :crew).0]
    paying = Server.entries.pay(1, seen_bill(admin), 100, "check 1041")
    replies = simulate(only: [], () => tasks.map_index(2, i => crew[i].post_call(paying)))
    expect replies.count(reply => reply.status() == 200) == 1
    expect replies.count(reply => reply.contains("changed_elsewhere")) == 1
    expect read_bill(ann).balance == 640
    reverse_entry(admin, 0)
    expect admin.send(paying) fails e and e.code == "changed_elsewhere"
    expect read_bill(ann).balance == 740 and read_bill(ann).lines.size == 2
  })
}

test "only an admin waives or reverses, and each entry is reversed only once" {
  play(() => {
    ((admin, ann, _), (crew, _)) = (anns_bill(), invited("cruz", :crew))
    pay_bill(crew, 500)
    expect waive_bill(crew, 1) fails e and e.kind is :forbidden
    expect reverse_entry(crew, 0) fails e and e.kind is :forbidden
    expect waive_bill(admin, 240.01) fails e and e.message == "That's more than the balance."
    waive_bill(admin, 240)
    expect read_bill(ann).status is :settled

    reverse_entry(admin, 0)
    expect reverse_entry(admin, 0) fails e and e.message == "That has already been reversed."
    for position in [-1, 2, 3] {
      expect reverse_entry(admin, position) fails e and e.message.starts_with("Only a payment")
    }

    expect read_bill(ann).balance == 500
    expect read_bill(ann).lines.map(line => line.is_reversed) == [true, false, false]
    reverse_entry(admin, 1)
    expect read_bill(ann).balance == 740
  })
}

test "an admin makes no entry on her own bill, even after a sale" {
  play(() => {
    ((colleague, _, id), ann) = (anns_bill(), give_role("ann", :admin))
    pay_bill(colleague, 40)
    if each(false, true) { set_details(colleague, id, elm_st("bo")) }
    expect pay_bill(ann, 1) fails e and e.kind is :forbidden
    expect waive_bill(ann, 1) fails e and e.kind is :forbidden
    expect reverse_entry(ann, 0) fails e and e.kind is :forbidden
    shown = read_bill(ann)
    expect shown.balance == 700 and not shown.may_record and not shown.may_adjust
  })
}

test "a buyer's entry on the seller's bill is refused just as one on no bill is" {
  play(() => {
    ((admin, _, id), _) = (anns_bill(), joined("bo"))
    pay_bill(admin, 40)
    set_details(admin, id, elm_st("bo"))
    (bo, seen) = (give_role("bo", each(:homeowner, :crew, :admin)), seen_bill(admin))
    replies = [1, 99].flat_map(number => [
      bo.post_call(Server.entries.pay(number, seen, 1, "cash")),
      bo.post_call(Server.entries.waive(number, seen, 9_999, "why not")),
      bo.post_call(Server.entries.undo(number, seen, 0, "bounced")),
    ])

    expect replies.all(reply => reply.status() == 404 and reply.body == replies[0].body)
  })
}

test "a payment is saved once, even if the server crashes or its disk fails" {
  play(() => {
    (admin, ann, _) = anns_bill()
    paying = Server.entries.pay(1, seen_bill(admin), 100, "check 1041")
    same_call = admin.with_header("idempotency-key", "pay")
    _ = simulate(() => same_call.post_call(paying))
    same_call.send(paying)
    expect read_bill(ann).balance == 640
  })
}
