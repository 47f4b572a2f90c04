// Starts on what the last release without a minimum saved.
import time
import server/private_rows { Private }
import server/scenarios { start }
import ../../share/defects { Defect }
import ../../share/feet { Foot, Stretch }
import ../../share/terms { Terms }
import ../account { joined, signed_in }
import ../bills { gist, read_bill }
import ../county { change_terms }
import ../findings
import ../ledger { Ledger }
import ../main { play }
import ../offers { decline_offer }
import ../pipe { crack_at, sample_details }
import ../trench { finish_dig, open_trench }
import ./fakes {
  AnswerBeforeMinimum, BeforeMinimum, PipeBeforeMinimum, RepairBeforeMinimum, TermsBeforeMinimum,
  TermsChangeBeforeMinimum, save_as, saved_bill,
}

with scenarios

fn crack(number: Int, foot: Foot) -> Defect { Defect { number, finding: crack_at(foot) } }

fn agreed(foot: Foot, at: Moment) -> AnswerBeforeMinimum {
  AnswerBeforeMinimum { feet: Stretch { from: foot, to: foot + 1 }, rate: 185, choice: :agreed, at }
}

// Bill 1 is for 2–3 ft. Ann has agreed to 15–16 and 30–31 ft, and the trench has been put off.
fn fill_county(edit db: BeforeMinimum, at: Moment) {
  details = sample_details("ann")
  (used, homeowner) = (agreed(2, at), details.owner_email)
  pipe = PipeBeforeMinimum {
    details,
    defects: [crack(2, 15), crack(3, 30)],
    defects_found: 3,
    answers: [agreed(15, at), agreed(30, at)],
    stage: :booked(time.date(at + 48h)),
    moves: 2,
    repairs: [
      RepairBeforeMinimum {
        feet: used.feet,
        defects: [crack(1, 2)],
        agreement: used,
        at,
        homeowner,
      },
    ],
  }

  db.pipes.insert("1", Private("{homeowner}", pipe))
  bill = saved_bill(1, details.address, used.feet, at)
  db.bills.insert(("1", 0), Private("{homeowner}", Ledger { bill }))
  db.terms_log.insert(0, TermsChangeBeforeMinimum {
    at,
    admin_email: "admin@example.com",
    was: TermsBeforeMinimum { gap: 10, rate: 150 },
    now: TermsBeforeMinimum { gap: 10, rate: 185 },
  })
}

test "what was agreed or billed before there was a minimum keeps its price" {
  play(autostart: false, () => {
    save_as<BeforeMinimum>(fill_county)
    start([])
    (admin, ann) = (signed_in("admin"), joined("ann"))
    expect admin.send(Server.county.current_terms()) == Terms { gap: 10, rate: 185, minimum: 0 }
    expect admin.send(Server.county.log()).map(line => (line.was, line.now.minimum))
      == [(Terms { gap: 10, rate: 150, minimum: 0 }, 0)]

    change_terms(admin, minimum: 900)
    expect findings.digs(ann, "1").map(dig => dig.private?.price) == [185, 185, 185]
    decline_offer(ann, "1", 2)
    expect findings.digs(ann, "1").map(dig => dig.private?.price) == [185, 185, 900]
    open_trench(admin, "1")
    finish_dig(admin, "1", 1)
    expect [1, 2].map(number => gist(read_bill(ann, number))) == [
      "1: ann@example.com, 12 ann Lane, 2–3 ft at 185.00 is 185.00",
      "2: ann@example.com, 12 ann Lane, 15–16 ft at 185.00 is 185.00",
    ]
  })
}
