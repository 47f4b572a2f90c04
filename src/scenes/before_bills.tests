// Starts on one pipe that the releases before there were bills saved. The first of them didn't save
// whose a finished dig was, and the next ones took it to be whoever had the pipe when they started.
import json { Json }
import test_tabs { css }
import extra/data_table { Query }
import server/private_rows { Private }
import server/rules
import server/saved_state
import server/scenarios { checkpoint, kill, run_command, start, wait }
import server/store
import ../../share/defects { Defect }
import ../../share/feet { Foot, Stretch }
import ../../share/plans { Answer, Choice }
import ../../share/terms { Rate, Terms }
import ../account { joined, signed_in }
import ../bill_lists
import ../bills { gist, read_bill }
import ../entries { waive_bill }
import ../events { Event }
import ../ledger { Bill, Charge, Ledger }
import ../main { usual_settings }
import ../pipe { Details, Pipe, Stage, agreement, crack_at, elm_st }
import ../pipes { remove_with_defects }
import ../state { HistoryLine, Person }

with scenarios, test_tabs

type Name = ann | bo | cy

// `agree` and `finish` are of the dig that's nearest the house. `upgrade` starts a later release.
// `bill` starts the first one that had bills, which sent each to the homeowner that its dig named.
type Step = record(Foot) | agree | finish | close | sell(Name) | upgrade | bill

Name is Json
Step is Json

// Every line has the same time, as if the clock had stopped. An account's id is its holder's name.
data Past {
  pipe: Pipe,
  lines: List<(Event, Text)> = [],
  is_upgraded: Bool = false,
  is_billed: Bool = false,
}

fn Past.new(steps: [Step]) -> Past {
  var past = Past { pipe: Pipe { details: elm_st("ann") } }
  for step in steps {
    past.follow(step) catch problem { panic("{problem}") }
  }

  past
}

fn Past.follow(edit self, step: Step) {
  match step {
    :record(foot) => {
      @pipe.record(crack_at(foot))
      @note(:found(crack_at(foot)))
    }
    :agree => {
      feet = @pipe.offers(10).first() else return
      if @pipe.answer_for(feet) is not none { return }
      @pipe.give_answer(agreement(feet))
      @note(:agreed(feet, agreement(feet).price()), @pipe.details.owner_email.local_part[..])
    }
    :finish => {
      dig = @pipe.digs(10).first() else return
      if @pipe.feet_to_dig(dig) is none { return }
      @pipe.stage = :open
      repair = @pipe.finish(dig, Terms { gap: 10, rate: 185 }, Moment.epoch())
      @note(:finished(repair.feet, repair.agreement?.price()))
    }
    :close => {
      @pipe.close_job(10)
      @note(:closed)
    }
    :sell(name) => {
      if @pipe.details == elm_st(name.name) { return }
      (@pipe.details, @pipe.answers) = (elm_st(name.name), [])
      @note(:transferred)
    }
    :upgrade | :bill => {
      if not @is_upgraded {
        for edit repair in @pipe.repairs { repair.homeowner = @pipe.details.owner_email }
      }

      (@is_upgraded, @is_billed) = (true, step is :bill)
    }
  }
}

fn Past.note(edit self, event: Event, take author: Text = "crew") { @lines.push((event, author)) }

data FirstAnswer { feet: Stretch, rate: Rate, choice: Choice, at: Moment }
data FirstRepair { feet: Stretch, defects: List<Defect>, agreement: FirstAnswer?, at: Moment }

data FirstPipe {
  details: Details,
  defects: List<Defect> = [],
  defects_found: Int = 0,
  answers: List<FirstAnswer> = [],
  lapsed: List<FirstAnswer> = [],
  stage: Stage = :inspected,
  repairs: List<FirstRepair> = [],
}

fn first_answer(answer: Answer) -> FirstAnswer {
  FirstAnswer { feet: answer.feet, rate: answer.rate, choice: answer.choice, at: answer.at }
}

fn FirstPipe.new(pipe: Pipe) -> FirstPipe {
  Pipe { details, defects, defects_found, stage, .. } = pipe
  repairs = pipe.repairs.map(it => FirstRepair {
    feet: it.feet,
    defects: it.defects,
    agreement: it.agreement.map(first_answer),
    at: it.at,
  })

  answers = pipe.answers.map(first_answer)
  FirstPipe { details, defects, defects_found, answers, stage, repairs }
}

type People = store.Table<Text, Person>
type History = store.Table<(Text, Int), Private<HistoryLine>>

type FirstRelease {
  people: People = store.Table(),
  pipes: store.Table<Text, Private<FirstPipe>> = store.Table(),
  history: History = store.Table(),
}

type LaterRelease {
  people: People = store.Table(),
  pipes: store.Table<Text, Private<Pipe>> = store.Table(),
  history: History = store.Table(),
  bills: store.Table<Charge, Private<Ledger>> = store.Table(),
}

FirstRelease is store.Tables
LaterRelease is store.Tables

FirstRelease is saved_state.Stored {
  fn rules(_before: FirstRelease, _after: FirstRelease, edit _tx: saved_state.Tx) {}
}

LaterRelease is saved_state.Stored {
  fn rules(_before: LaterRelease, _after: LaterRelease, edit _tx: saved_state.Tx) {}
}

fn Past.save_as_first(self) {
  earlier = saved_state.Database<FirstRelease>.new()
  with saved_state.Store = earlier.open() {
    earlier.change(rules.no_caller(), (db, _) => {
      db.pipes.insert("1", Private(@pipe.owner(), FirstPipe(@pipe)))
      @save_lines(edit db.people, edit db.history)
    })
  }
}

fn Past.save_as_later(self) {
  earlier = saved_state.Database<LaterRelease>.new()
  with saved_state.Store = earlier.open() {
    earlier.change(rules.no_caller(), (db, tx) => {
      db.pipes.insert("1", Private(@pipe.owner(), @pipe))
      @save_lines(edit db.people, edit db.history)
      for position, repair in @pipe.repairs {
        (true, some(agreed)) = (@is_billed, repair.agreement) else continue
        bill = Bill {
          number: db.bills.size() + 1,
          address: @pipe.details.address,
          feet: agreed.feet,
          rate: agreed.rate,
          amount: agreed.price(),
          issued_at: tx.now,
          due: tx.now + 720h,
        }

        db.bills.insert(("1", position), Private("{repair.homeowner}", Ledger { bill }))
      }
    })
  }
}

fn Past.save_lines(self, edit people: People, edit history: History) {
  for i, (event, author_id) in @lines {
    people.put(author_id, Person("Someone", "{author_id}@example.com"))
    history.insert(("1", i), Private("1", HistoryLine { event, at: Moment.epoch(), author_id }))
  }
}

fn either_release() -> u8 {
  if Env.get("RELEASE") == "this" { return main.main() }
  {
    past = Past(json.decode<List<Step>>(Env.get("STEPS") else ""))
    if past.is_upgraded { past.save_as_later() } else { past.save_as_first() }
  } catch problem {
    panic("{problem}")
  }

  0
}

// Plays a scene once this release has started, and sent no mail, on what these steps left.
fn play_after(steps: List<Step>, scene: fn()) {
  settings = usual_settings() + ["RELEASE=earlier", "STEPS={json.encode(steps)}"]
  scenarios.run(either_release, autostart: false, settings: settings.map(it => it[..]), () => {
    _ = run_command("")
    since = checkpoint()
    start(["RELEASE=this"])
    wait(1h)
    expect since.outgoing_calls("MAIL").is_empty()
    scene()
  })
}

const sale: List<Step> = [:record(36), :record(44), :agree, :finish, :close, :sell(:bo)]

test "a repair from before a sale under the first release is billed to the seller" {
  later: List<Step> = each([], [:upgrade])
  play_after(sale + later, () => {
    (ann, bo) = (joined("ann"), joined("bo"))
    for _ in 0..2 {
      expect gist(read_bill(ann)) == "1: ann@example.com, 12 Elm St, 36–40 ft at 185.00 is 740.00"
      expect ann.send(Server.bill_lists.mine()).totals.owed == 740
      expect bo.send(Server.bill_lists.mine()).rows.is_empty()
      replies = [1, 99].map(number => bo.post_call(Server.bills.statement(number)))
      expect replies[0].status() == 404 and replies[0].body == replies[1].body
      expect bo.send(Server.pipes.report("1")).totals.charged == 0

      tab = bo.open_tab("/pipes/1")
      expect tab.texts(css(".private dd")) == ["$740, charged to an earlier homeowner"]
      expect not tab.received_text().contains("ann@")
      kill()
      start([])
    }
  })
}

test "each of a pipe's earlier homeowners is billed for their own repair" {
  anns: List<Step> = [:record(12), :agree, :finish, :sell(:bo)]
  bos: List<Step> = [:record(30), :record(31), :agree, :finish, :sell(:cy)]
  play_after(anns + bos, () => {
    expect [1, 2].map(number => gist(read_bill(signed_in("admin"), number))) == [
      "1: ann@example.com, 12 Elm St, 12–13 ft at 185.00 is 185.00",
      "2: bo@example.com, 12 Elm St, 30–32 ft at 185.00 is 370.00",
    ]

    expect joined("cy").send(Server.bill_lists.mine()).rows.is_empty()
  })
}

test "a bill that was issued to the buyer stays his, with its charge, and an admin can waive it" {
  play_after(sale + [Step.bill], () => {
    (admin, bo) = (signed_in("admin"), joined("bo"))
    expect gist(read_bill(bo)) == "1: bo@example.com, 12 Elm St, 36–40 ft at 185.00 is 740.00"
    expect bo.send(Server.pipes.report("1")).totals.charged == 740
    expect read_bill(admin, 2) fails e and e.kind is :not_found
    waive_bill(admin, 740)
    expect read_bill(bo).status is :settled
  })
}

test "a pipe that was agreed on under an earlier release isn't removed" {
  steps: List<Step> = [:record(12), :agree, :sell(:bo)]
  later: List<Step> = each([], [:bill])
  play_after(steps + later, () => {
    expect remove_with_defects(signed_in("admin"), "1") fails e and e.message.contains("has agreed")
  })
}

// These are too far apart to share a dig, so no finding ends an agreement. One is the county's.
table Spot | foot: Foot {
  near     | 5
  far      | 20
  street   | 70
}

// A defect is found, agreed to and dug. The pipe may be sold before the agreement or after the dig,
// and also once an earlier homeowner has agreed to the same feet.
data Visit { spot: Spot, buyers: [Name?; 3], is_agreed_early: Bool, is_upgraded: Bool }

fn Visit.steps(self) -> List<Step> {
  var steps: List<Step> = [:record(@spot.foot)]
  for i, buyer in @buyers {
    if buyer is some(name) { steps.push(:sell(name)) }
    if i == 0 and @is_agreed_early { steps.push(:agree) }
    if i == 1 { steps.extend([Step.agree, :finish]) }
  }

  if @is_upgraded { steps.push(:upgrade) }
  steps
}

test "whenever a pipe was sold or upgraded, each bill and charge is theirs who agreed to it" (
  visits: [Visit; 5],
) {
  set_time_limit(3m)
  steps = visits.flat_map(visit => visit.steps())

  // With no upgrade to guess, each dig has the homeowner whose agreement it used.
  truth = Past(steps.filter(step => step is not :upgrade)).pipe
  charges = truth.repairs.filter(repair => repair.agreement is not none)
  play_after(steps, () => {
    admin = signed_in("admin")
    bills = admin.send(Server.bill_lists.overview(Query {})).page.rows
    expect bills.map(bill => bill.to) == charges.map(repair => "{repair.homeowner}")

    digs = admin.send(Server.pipes.report("1")).digs
    for repair in charges {
      dig = digs.first_where(it => it.defects == repair.defects) else panic("each dig is shown")
      expect (dig.charged_to else truth.details.owner_email) == repair.homeowner
    }
  })
}
