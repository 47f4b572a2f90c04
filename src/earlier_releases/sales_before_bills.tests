// Starts on one pipe that the releases before there were bills saved. The first of them didn't save
// whose a finished dig was, and the next ones took it to be whoever had the pipe when they started.
import test_tabs { css }
import extra/data_table { Query }
import server/private_rows { Private }
import server/scenarios { checkpoint, kill, start, wait }
import ../../share/feet { Foot }
import ../../share/terms { Terms }
import ../account { joined, signed_in }
import ../bill_lists
import ../bills { gist, read_bill }
import ../entries { waive_bill }
import ../events { Event }
import ../ledger { Ledger }
import ../main { play }
import ../pipe { Pipe, agreement, crack_at, elm_st }
import ../pipes { remove_with_defects }
import ../state { HistoryLine, Person }
import ./fakes {
  BeforeBills, BeforeMinimum, FirstPipe, FirstRelease, History, People, PipeBeforeMinimum, save_as,
  saved_bill,
}

with scenarios, test_tabs

type Name = ann | bo | cy

// `before_minimum` had bills, and sent each to the homeowner that its dig named.
type Release = first | before_bills | before_minimum

// `agree` and `finish` are of the dig that's nearest the house.
type Step = record(Foot) | agree | finish | close | sell(Name) | upgrade(Release)

// Every line has the same time, as if the clock had stopped. An account's id is its holder's name.
data Past { pipe: Pipe, lines: List<(Event, Text)> = [], release: Release = :first }

fn Past.new(steps: [Step]) -> Past {
  var past = Past { pipe: Pipe { details: elm_st("ann") } }
  for step in steps {
    past.follow(step) catch problem { panic("{problem}") }
  }

  past
}

fn Past.follow(edit self, step: Step) {
  match step {
    :record(foot) => {
      @pipe.record(crack_at(foot))
      @note(:found(crack_at(foot)))
    }
    :agree => {
      feet = @pipe.offers(10).first() else return
      if @pipe.answer_for(feet) is not none { return }
      @pipe.give_answer(agreement(feet))
      @note(:agreed(feet, agreement(feet).price()), @pipe.details.owner_email.local_part[..])
    }
    :finish => {
      dig = @pipe.digs(10).first() else return
      if @pipe.feet_to_dig(dig) is none { return }
      @pipe.stage = :open
      repair = @pipe.finish(dig, Terms { gap: 10, rate: 185 }, Moment.epoch())
      @note(:finished(repair.feet, repair.agreement?.price()))
    }
    :close => {
      @pipe.close_job(10)
      @note(:closed)
    }
    :sell(name) => {
      if @pipe.details == elm_st(name.name) { return }
      (@pipe.details, @pipe.answers) = (elm_st(name.name), [])
      @note(:transferred)
    }
    :upgrade(release) => {
      if @release is :first {
        for edit repair in @pipe.repairs { repair.homeowner = @pipe.details.owner_email }
      }

      @release = release
    }
  }
}

fn Past.note(edit self, event: Event, take author: Text = "crew") { @lines.push((event, author)) }

fn Past.save(self) {
  (owner, address) = (@pipe.owner(), @pipe.details.address)
  match @release {
    :first => save_as<FirstRelease>((db, _) => {
      db.pipes.insert("1", Private(owner, FirstPipe(@pipe)))
      @save_lines(edit db.people, edit db.history)
    })
    :before_bills => save_as<BeforeBills>((db, _) => {
      db.pipes.insert("1", Private(owner, PipeBeforeMinimum(@pipe)))
      @save_lines(edit db.people, edit db.history)
    })
    :before_minimum => save_as<BeforeMinimum>((db, now) => {
      db.pipes.insert("1", Private(owner, PipeBeforeMinimum(@pipe)))
      @save_lines(edit db.people, edit db.history)
      for position, repair in @pipe.repairs {
        feet = repair.agreement?.feet else continue
        bill = saved_bill(db.bills.size() + 1, address, feet, now)
        db.bills.insert(("1", position), Private("{repair.homeowner}", Ledger { bill }))
      }
    })
  }
}

fn Past.save_lines(self, edit people: People, edit history: History) {
  for i, (event, author_id) in @lines {
    people.put(author_id, Person("Someone", "{author_id}@example.com"))
    history.insert(("1", i), Private("1", HistoryLine { event, at: Moment.epoch(), author_id }))
  }
}

// Plays a scene once this release has started, and sent no mail, on what these steps left.
fn play_after(steps: List<Step>, scene: fn()) {
  play(autostart: false, () => {
    Past(steps).save()
    since = checkpoint()
    start([])
    wait(1h)
    expect since.outgoing_calls("MAIL").is_empty()
    scene()
  })
}

const sale: List<Step> = [:record(36), :record(44), :agree, :finish, :close, :sell(:bo)]

test "a repair from before a sale under the first release is billed to the seller" {
  later: List<Step> = each([], [:upgrade(:before_bills)])
  play_after(sale + later, () => {
    (ann, bo) = (joined("ann"), joined("bo"))
    for _ in 0..2 {
      expect gist(read_bill(ann)) == "1: ann@example.com, 12 Elm St, 36–40 ft at 185.00 is 740.00"
      expect ann.send(Server.bill_lists.mine()).totals.owed == 740
      expect bo.send(Server.bill_lists.mine()).rows.is_empty()
      replies = [1, 99].map(number => bo.post_call(Server.bills.statement(number)))
      expect replies[0].status() == 404 and replies[0].body == replies[1].body
      expect bo.send(Server.pipes.report("1")).totals.charged == 0

      tab = bo.open_tab("/pipes/1")
      expect tab.texts(css(".private dd")) == ["$740, charged to an earlier homeowner"]
      expect not tab.received_text().contains("ann@")
      kill()
      start([])
    }
  })
}

test "each of a pipe's earlier homeowners is billed for their own repair" {
  anns: List<Step> = [:record(12), :agree, :finish, :sell(:bo)]
  bos: List<Step> = [:record(30), :record(31), :agree, :finish, :sell(:cy)]
  play_after(anns + bos, () => {
    expect [1, 2].map(number => gist(read_bill(signed_in("admin"), number))) == [
      "1: ann@example.com, 12 Elm St, 12–13 ft at 185.00 is 185.00",
      "2: bo@example.com, 12 Elm St, 30–32 ft at 185.00 is 370.00",
    ]

    expect joined("cy").send(Server.bill_lists.mine()).rows.is_empty()
  })
}

test "a bill that was issued to the buyer stays his, with its charge, and an admin can waive it" {
  play_after(sale + [Step.upgrade(:before_minimum)], () => {
    (admin, bo) = (signed_in("admin"), joined("bo"))
    expect gist(read_bill(bo)) == "1: bo@example.com, 12 Elm St, 36–40 ft at 185.00 is 740.00"
    expect bo.send(Server.pipes.report("1")).totals.charged == 740
    expect read_bill(admin, 2) fails e and e.kind is :not_found
    waive_bill(admin, 740)
    expect read_bill(bo).status is :settled
  })
}

test "a pipe that was agreed on under an earlier release isn't removed" {
  steps: List<Step> = [:record(12), :agree, :sell(:bo)]
  later: List<Step> = each([], [:upgrade(:before_minimum)])
  play_after(steps + later, () => {
    expect remove_with_defects(signed_in("admin"), "1") fails e and e.message.contains("has agreed")
  })
}

// These are too far apart to share a dig, so no finding ends an agreement. One is the county's.
table Spot | foot: Foot {
  near     | 5
  far      | 20
  street   | 70
}

// A defect is found, agreed to and dug. The pipe may be sold before the agreement or after the dig,
// and also once an earlier homeowner has agreed to the same feet.
data Visit { spot: Spot, buyers: [Name?; 3], is_agreed_early: Bool, is_upgraded: Bool }

fn Visit.steps(self) -> List<Step> {
  var steps: List<Step> = [:record(@spot.foot)]
  for i, buyer in @buyers {
    if buyer is some(name) { steps.push(:sell(name)) }
    if i == 0 and @is_agreed_early { steps.push(:agree) }
    if i == 1 { steps.extend([Step.agree, :finish]) }
  }

  if @is_upgraded { steps.push(:upgrade(:before_bills)) }
  steps
}

test "whenever a pipe was sold or upgraded, each bill and charge is theirs who agreed to it" (
  visits: [Visit; 5],
) {
  set_time_limit(3m)
  steps = visits.flat_map(visit => visit.steps())

  // With no upgrade to guess, each dig has the homeowner whose agreement it used.
  truth = Past(steps.filter(step => step is not :upgrade(_))).pipe
  charges = truth.repairs.filter(repair => repair.agreement is not none)
  play_after(steps, () => {
    admin = signed_in("admin")
    bills = admin.send(Server.bill_lists.overview(Query {})).page.rows
    expect bills.map(bill => bill.to) == charges.map(repair => "{repair.homeowner}")

    digs = admin.send(Server.pipes.report("1")).digs
    for repair in charges {
      dig = digs.first_where(it => it.defects == repair.defects) else panic("each dig is shown")
      expect (dig.charged_to else truth.details.owner_email) == repair.homeowner
    }
  })
}
