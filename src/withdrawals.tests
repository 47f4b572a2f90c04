import tasks
import test_tabs { css }
import server/scenarios { TestClient, kill, move_clock, start, wait }
import ./account { joined }
import ./findings
import ./helpers/counties { anns_pipe }
import ./history
import ./main { play }
import ./offers { agree_to, decline_offer, first_choice, seen_offer }
import ./pipe { Details, crack_at, sample_details }
import ./pipes { set_details }

with scenarios

expect in_words(1us) == "1 minute" and in_words(60s) == "1 minute" and in_words(61s) == "2 minutes"
expect in_words(1h) == "1 hour" and in_words(23h - 1s) == "23 hours"
expect in_words(22h + 59m) == "22 hours and 59 minutes"

fn change_mind(person: TestClient, id: Str, times: Int) {
  for _ in 0..times {
    agree_to(person, id)
    decline_offer(person, id)
  }
}

// Ann has agreed to the dig at 30 ft. She withdrew from the one at 12 ft at 9:00, and nine more
// times at 10:00, which it is now.
fn at_the_limit() -> (TestClient, TestClient, Text) {
  (crew, ann, id) = anns_pipe([12, 30])
  agree_to(ann, id, 1)
  change_mind(ann, id, 1)
  wait(1h)
  change_mind(ann, id, 9)
  (crew, ann, id)
}

test "ten withdrawals stop a new agreement until the first is a day old, even after a restart" {
  play(() => {
    (_, ann, id) = at_the_limit()
    lines = ann.send(Server.history.latest(id, 100))
    expect agree_to(ann, id) fails e and e.message.ends_with("You can agree again in 23 hours.")
    kill()
    start([])
    expect agree_to(ann, id) fails e and e.kind is :invalid

    // Agreeing to what's already agreed isn't a new agreement.
    agree_to(ann, id, 1)
    expect seen_offer(ann, id, 1).value.choice == :agreed
    expect ann.send(Server.history.latest(id, 100)) == lines

    wait(22h + 59m)
    expect agree_to(ann, id) fails e and e.message.ends_with("in 1 minute.")
    wait(1m)
    change_mind(ann, id, 1)
    expect agree_to(ann, id) fails e and e.message.ends_with("in 1 hour.")
  })
}

test "the limit stops no withdrawal or decline, no other pipe and no other homeowner" {
  play(() => {
    (crew, ann, id) = at_the_limit()
    wait(1h)
    decline_offer(ann, id, 1)
    crew.send(Server.findings.record(id, crack_at(0)))
    decline_offer(ann, id)

    // There are now eleven, so the first of those at 10:00 has to be a day old too.
    expect agree_to(ann, id) fails e and e.message.ends_with("in 23 hours.")

    other_id = crew.send(Server.pipes.add(Details { ..sample_details("ann"), address: "9 Elm St" }))
    crew.send(Server.findings.record(other_id, crack_at(12)))
    agree_to(ann, other_id)

    set_details(crew, id, sample_details("bo"))
    agree_to(joined("bo"), id)
    set_details(crew, id, sample_details("ann"))
    expect agree_to(ann, id) fails e and e.message.ends_with("in 23 hours.")
  })
}

test "lapses and declines don't count" {
  play(() => {
    (crew, ann, id) = anns_pipe([0])
    change_mind(ann, id, 9)
    for foot in 1..=10 {
      agree_to(ann, id)
      crew.send(Server.findings.record(id, crack_at(foot)))
      decline_offer(ann, id)
    }

    agree_to(ann, id)
  })
}

test "a homeowner's screen says how long to wait" with test_tabs {
  play(() => {
    (_, ann, id) = at_the_limit()
    wait(30m)
    tab = ann.open_tab("/pipes/{id}")
    tab.click("Agree to $185 for 12–13 ft")
    tab.click("Yes, I agree")
    expect tab.has_text(css("body"), "You can agree again in 22 hours and 30 minutes.")
    expect first_choice(ann, id) == :declined
  })
}

test "an agreement that races the tenth withdrawal is only saved if it comes first" {
  play(() => {
    (crew, ann, id) = anns_pipe([12, 30])
    change_mind(ann, id, 9)
    agree_to(ann, id)
    racing = [
      Server.offers.decline(id, seen_offer(ann, id)),
      Server.offers.agree(id, seen_offer(ann, id, 1)),
    ]
    simulate(only: [], () => _ = tasks.map_index(2, i => ann.post_call(racing[i])))
    expect ann.send(Server.history.latest(id, 1)).lines[0].event is :withdrew(_)
  })
}

type Hours = Int where 0 <= it <= 3

// Ann keeps her own list of when she withdrew. The odd minute keeps each clear of the day's end.
test "whenever she tries, Ann is refused just if she has ten withdrawals under a day old" (
  pauses: [Hours; 25],
) {
  set_time_limit(5m)
  play(() => {
    (crew, ann, id) = anns_pipe([12])
    var now = 0s, withdrawn_at = List<Duration>()
    for hours in pauses {
      move_clock(1h * hours + 1m)
      now += 1h * hours + 1m
      if withdrawn_at.count(at => now - at < 24h) >= 10 {
        expect agree_to(ann, id) fails e and e.message.contains("agree again in")
      } else {
        change_mind(ann, id, 1)
        withdrawn_at.push(now)
      }
    }
  })
}
