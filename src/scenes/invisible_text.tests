// Characters that can't be seen, in references, reasons and street addresses.
import json
import server/private_rows { Private }
import server/rules
import server/saved_state
import server/scenarios { TestClient, run_command, start }
import server/store
import ../../share/feet { Stretch }
import ../account { signed_in }
import ../bills { read_bill }
import ../entries { pay_bill, seen_bill }
import ../findings
import ../helpers/counties { anns_bill }
import ../ledger { Bill, Charge, Entry, Ledger }
import ../main { play, usual_settings }
import ../pipe { Address, Details, Pipe, crack_at, sample_details }
import ../pipes { set_details }

with scenarios

const is_taken = "That address already has a pipe."

fn house(address: Str) -> Details {
  Details { ..sample_details("ann"), address: Address("{address}") }
}

// Returns the status of a payment, a waiver and a reversal that the page wouldn't send.
fn post_entries(admin: TestClient, reason: Str) -> List<Int> {
  fields = `"number": 1, "seen": {"entries": 1}, "reason": ` + json.encode(Text(reason))
  [("pay", "amount"), ("waive", "amount"), ("undo", "position")].map(((name, field)) => {
    value = if name == "undo" { 0 } else { 5 }
    admin.post("/_calls/entries/{name}", "\{{fields}, \"{field}\": {value}}").status()
  })
}

test "a reference or a reason that can't be seen is refused" {
  play(() => {
    (admin, ann, _) = anns_bill()
    pay_bill(admin, 5)
    for reason in ["\u{0}", "\u{7}", "\u{2800}"] {
      expect post_entries(admin, reason) == [400, 400, 400]
    }

    admin.send(Server.entries.pay(1, seen_bill(admin), 5, "Check 104"))
    expect read_bill(ann).lines.map(line => line.reason) == ["check 1041", "Check 104"]
  })
}

test "a character that can't be seen doesn't get a house a second pipe" {
  play(() => {
    crew = signed_in("admin")
    ids = ["77 Oak St", "79 Oak St"].map(address => crew.send(Server.pipes.add(house(address))))
    pasted = house(each("77 Oak St\u{2800}", "77 Oak\u{7} St"))
    expect crew.send(Server.pipes.add(pasted)) fails e and e.message == is_taken
    expect set_details(crew, ids[1], pasted) fails e and e.message == is_taken
    set_details(crew, ids[0], pasted)
  })
}

test "U+2800 in place of a space is left out of an address, and doesn't count as a space" {
  play(() => {
    crew = signed_in("admin")
    for address in ["77 Oak St", "77\u{2800}Oak St"] {
      _ = crew.send(Server.pipes.add(house(address)))
    }

    expect crew.send(Server.pipes.add(house("77Oak St"))) fails e and e.message == is_taken
  })
}

test "an address that's only U+2800 is accepted, though it can't be seen" {
  play(() => {
    (crew, blank) = (signed_in("admin"), house("\u{2800}"))
    id = crew.send(Server.pipes.add(blank))
    expect crew.send(Server.pipes.report(id)).details == blank
  })
}

// ## What was saved while those passed for text

type EarlierRelease {
  pipes: store.Table<Text, Private<Pipe>> = store.Table(),
  bills: store.Table<Charge, Private<Ledger>> = store.Table(),
}

EarlierRelease is store.Tables

EarlierRelease is saved_state.Stored {
  fn rules(_before: EarlierRelease, _after: EarlierRelease, edit _tx: saved_state.Tx) {}
}

const twins: List<Text> = ["77 Oak St", "77 Oak St\u{2800}"]

fn save_earlier_county() {
  earlier = saved_state.Database<EarlierRelease>.new()
  with saved_state.Store = earlier.open() {
    earlier.change(rules.no_caller(), (db, tx) => {
      for i, address in twins {
        db.pipes.insert("{i}", Private("ann@example.com", Pipe { details: house(address) }))
      }

      bill = Bill {
        number: 1,
        address: twins[0],
        feet: Stretch { from: 36, to: 40 },
        rate: 185,
        amount: 740,
        issued_at: tx.now,
        due: tx.now + 720h,
      }

      paid = Entry { action: :payment(5), reason: "\u{2800}", at: tx.now, author_id: "cruz" }
      db.bills.insert(("0", 0), Private("ann@example.com", Ledger { bill, entries: [paid] }))
    })
  }
}

fn either_release() -> u8 {
  if Env.get("RELEASE") == "this" { return main.main() }
  save_earlier_county() catch problem { panic("{problem}") }
  0
}

test "two pipes for one house and a blank reference, once saved, stay and can still be worked on" {
  settings = usual_settings() + ["RELEASE=earlier"]
  scenarios.run(either_release, autostart: false, settings: settings.map(it => it[..]), () => {
    _ = run_command("")
    start(["RELEASE=this"])
    crew = signed_in("admin")
    expect read_bill(crew).balance == 735 and read_bill(crew).lines[0].reason == "\u{2800}"
    pay_bill(crew, 35)
    expect read_bill(crew).balance == 700

    for i, address in twins {
      expect crew.send(Server.pipes.report("{i}")).details.address == address
      crew.send(Server.findings.record("{i}", crack_at(5)))
      set_details(crew, "{i}", Details { ..house(address), owner_name: "Ann Lee", length: 90 })
    }

    expect crew.send(Server.pipes.add(house("77 Oak St\u{7}"))) fails e and e.message == is_taken
    expect set_details(crew, "1", house(twins[0])) fails e and e.message == is_taken
    set_details(crew, "1", house("79 Oak St"))
    expect set_details(crew, "1", house(twins[1])) fails e and e.message == is_taken
  })
}
