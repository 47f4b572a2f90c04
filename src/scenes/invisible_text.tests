// Characters that can't be seen, in references, reasons and street addresses.
import json
import server/scenarios { TestClient }
import ../account { signed_in }
import ../bills { read_bill }
import ../entries { pay_bill, seen_bill }
import ../helpers/counties { anns_bill }
import ../main { play }
import ../pipe { house }
import ../pipes { set_details }

with scenarios

const is_taken = "That address already has a pipe."

// Returns the status of a payment, a waiver and a reversal that the page wouldn't send.
fn post_entries(admin: TestClient, reason: Str) -> List<Int> {
  fields = `"number": 1, "seen": {"entries": 1}, "reason": ` + json.encode(Text(reason))
  [("pay", "amount"), ("waive", "amount"), ("undo", "position")].map(((name, field)) => {
    value = if name == "undo" { 0 } else { 5 }
    admin.post("/_calls/entries/{name}", "\{{fields}, \"{field}\": {value}}").status()
  })
}

test "a reference or a reason that can't be seen is refused" {
  play(() => {
    (admin, ann, _) = anns_bill()
    pay_bill(admin, 5)
    for reason in ["\u{0}", "\u{7}", "\u{2800}"] {
      expect post_entries(admin, reason) == [400, 400, 400]
    }

    admin.send(Server.entries.pay(1, seen_bill(admin), 5, "Check 104"))
    expect read_bill(ann).lines.map(line => line.reason) == ["check 1041", "Check 104"]
  })
}

test "a character that can't be seen doesn't get a house a second pipe" {
  play(() => {
    crew = signed_in("admin")
    ids = ["77 Oak St", "79 Oak St"].map(address => crew.send(Server.pipes.add(house(address))))
    pasted = house(each("77 Oak St\u{2800}", "77 Oak\u{7} St"))
    expect crew.send(Server.pipes.add(pasted)) fails e and e.message == is_taken
    expect set_details(crew, ids[1], pasted) fails e and e.message == is_taken
    set_details(crew, ids[0], pasted)
  })
}

test "U+2800 in place of a space is left out of an address, and doesn't count as a space" {
  play(() => {
    crew = signed_in("admin")
    for address in ["77 Oak St", "77\u{2800}Oak St"] {
      _ = crew.send(Server.pipes.add(house(address)))
    }

    expect crew.send(Server.pipes.add(house("77Oak St"))) fails e and e.message == is_taken
  })
}

test "an address that's only U+2800 is accepted, though it can't be seen" {
  play(() => {
    (crew, blank) = (signed_in("admin"), house("\u{2800}"))
    id = crew.send(Server.pipes.add(blank))
    expect crew.send(Server.pipes.report(id)).details == blank
  })
}
