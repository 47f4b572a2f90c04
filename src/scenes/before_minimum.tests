// Starts on what the last release without a minimum saved. These types are that release's.
import email { Email }
import time
import server/private_rows { Private }
import server/rules
import server/saved_state
import server/scenarios { run_command, start }
import server/store
import ../../share/defects { Defect }
import ../../share/digs { Gap }
import ../../share/feet { Foot, Stretch }
import ../../share/plans { Choice }
import ../../share/terms { Rate, Terms }
import ../account { joined, signed_in }
import ../bills { gist, read_bill }
import ../county { change_terms }
import ../findings
import ../ledger { Bill, Charge, Ledger }
import ../main { usual_settings }
import ../offers { decline_offer }
import ../pipe { Details, Stage, crack_at, sample_details }
import ../trench { finish_dig, open_trench }

with scenarios

data OldAnswer { feet: Stretch, rate: Rate, choice: Choice, at: Moment }

data OldRepair {
  feet: Stretch,
  defects: List<Defect>,
  agreement: OldAnswer?,
  at: Moment,
  homeowner: Email,
}

data OldPipe {
  details: Details,
  defects: List<Defect> = [],
  defects_found: Int = 0,
  answers: List<OldAnswer> = [],
  lapsed: List<OldAnswer> = [],
  stage: Stage = :inspected,
  moves: Int = 0,
  repairs: List<OldRepair> = [],
  has_inherited_name: Bool = false,
}

OldPipe is store.Row { version = 2 }

data OldTerms { gap: Gap, rate: Rate }
data OldTermsChange { at: Moment, admin_email: Text, was: OldTerms, now: OldTerms }

type OldState {
  pipes: store.Table<Text, Private<OldPipe>> = store.Table(),
  bills: store.Table<Charge, Private<Ledger>> = store.Table(),
  terms_log: store.Table<Int, OldTermsChange> = store.Table(),
}

OldState is store.Tables

OldState is saved_state.Stored {
  fn rules(_before: OldState, _after: OldState, edit _tx: saved_state.Tx) {}
}

fn crack(number: Int, foot: Foot) -> Defect { Defect { number, finding: crack_at(foot) } }

fn agreed(foot: Foot, at: Moment) -> OldAnswer {
  OldAnswer { feet: Stretch { from: foot, to: foot + 1 }, rate: 185, choice: :agreed, at }
}

// Bill 1 is for 2–3 ft. Ann has agreed to 15–16 and 30–31 ft, and the trench has been put off.
fn save_old_county() {
  (details, at) = (sample_details("ann"), Clock.now())
  (used, homeowner) = (agreed(2, at), details.owner_email)
  pipe = OldPipe {
    details,
    defects: [crack(2, 15), crack(3, 30)],
    defects_found: 3,
    answers: [agreed(15, at), agreed(30, at)],
    stage: :booked(time.date(at + 48h)),
    moves: 2,
    repairs: [
      OldRepair { feet: used.feet, defects: [crack(1, 2)], agreement: used, at, homeowner },
    ],
  }

  bill = Bill {
    number: 1,
    address: details.address,
    feet: used.feet,
    rate: 185,
    amount: 185,
    issued_at: at,
    due: at + 720h,
  }

  (was, now) = (OldTerms { gap: 10, rate: 150 }, OldTerms { gap: 10, rate: 185 })
  earlier = saved_state.Database<OldState>.new()
  with saved_state.Store = earlier.open() {
    earlier.change(rules.no_caller(), (db, _) => {
      db.pipes.insert("1", Private("{homeowner}", pipe))
      db.bills.insert(("1", 0), Private("{homeowner}", Ledger { bill }))
      db.terms_log.insert(0, OldTermsChange { at, admin_email: "admin@example.com", was, now })
    })
  }
}

fn either_release() -> u8 {
  if Env.get("RELEASE") == "this" { return main.main() }
  save_old_county() catch problem { panic("{problem}") }
  0
}

test "what was agreed or billed before there was a minimum keeps its price" {
  settings = usual_settings() + ["RELEASE=last"]
  scenarios.run(either_release, autostart: false, settings: settings.map(it => it[..]), () => {
    _ = run_command("")
    start(["RELEASE=this"])
    (admin, ann) = (signed_in("admin"), joined("ann"))
    expect admin.send(Server.county.current_terms()) == Terms { gap: 10, rate: 185, minimum: 0 }
    expect admin.send(Server.county.log()).map(line => (line.was, line.now.minimum))
      == [(Terms { gap: 10, rate: 150, minimum: 0 }, 0)]

    change_terms(admin, minimum: 900)
    expect findings.digs(ann, "1").map(dig => dig.private?.price) == [185, 185, 185]
    decline_offer(ann, "1", 2)
    expect findings.digs(ann, "1").map(dig => dig.private?.price) == [185, 185, 900]
    open_trench(admin, "1")
    finish_dig(admin, "1", 1)
    expect [1, 2].map(number => gist(read_bill(ann, number))) == [
      "1: ann@example.com, 12 ann Lane, 2–3 ft at 185.00 is 185.00",
      "2: ann@example.com, 12 ann Lane, 15–16 ft at 185.00 is 185.00",
    ]
  })
}
