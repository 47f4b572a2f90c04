// Starts on what was saved while characters that can't be seen passed for text.
import server/private_rows { Private }
import server/scenarios { start }
import ../../share/feet { Stretch }
import ../account { signed_in }
import ../bills { read_bill }
import ../entries { pay_bill }
import ../findings
import ../ledger { Entry, Ledger }
import ../main { play }
import ../pipe { Details, Pipe, crack_at, house }
import ../pipes { set_details }
import ./fakes { BeforeInvisibleText, save_as, saved_bill }

with scenarios

const is_taken = "That address already has a pipe."
const twins: List<Text> = ["77 Oak St", "77 Oak St\u{2800}"]

fn fill_county(edit db: BeforeInvisibleText, now: Moment) {
  for i, address in twins {
    db.pipes.insert("{i}", Private("ann@example.com", Pipe { details: house(address) }))
  }

  bill = saved_bill(1, twins[0], Stretch { from: 36, to: 40 }, now)
  paid = Entry { action: :payment(5), reason: "\u{2800}", at: now, author_id: "cruz" }
  db.bills.insert(("0", 0), Private("ann@example.com", Ledger { bill, entries: [paid] }))
}

test "two pipes for one house and a blank reference, once saved, stay and can still be worked on" {
  play(autostart: false, () => {
    save_as<BeforeInvisibleText>(fill_county)
    start([])
    crew = signed_in("admin")
    expect read_bill(crew).balance == 735 and read_bill(crew).lines[0].reason == "\u{2800}"
    pay_bill(crew, 35)
    expect read_bill(crew).balance == 700

    for i, address in twins {
      expect crew.send(Server.pipes.report("{i}")).details.address == address
      crew.send(Server.findings.record("{i}", crack_at(5)))
      set_details(crew, "{i}", Details { ..house(address), owner_name: "Ann Lee", length: 90 })
    }

    expect crew.send(Server.pipes.add(house("77 Oak St\u{7}"))) fails e and e.message == is_taken
    expect set_details(crew, "1", house(twins[0])) fails e and e.message == is_taken
    set_details(crew, "1", house("79 Oak St"))
    expect set_details(crew, "1", house(twins[1])) fails e and e.message == is_taken
  })
}
