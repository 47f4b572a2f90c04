// Moves a job at random, and presses each of its buttons on every screen that was drawn on the way.
import calls { Seen }
import time
import server/scenarios { TestClient }
import ../findings
import ../helpers/counties { anns_pipe }
import ../history
import ../main { play }
import ../offers { agree_to, decline_offer }
import ../pipe { Details, crack_at, sample_details }
import ../pipes { set_details }
import ../report { Job }
import ../trench { book_day, close_job, open_trench, seen_job }

// No step changes the pipe's one dig, so the job often comes back to look as it did.
type Step = book | open | close | reopen | record | move_line | agree | decline

test "a screen is out of date just when the job has moved, or its feet to dig differ" (
  steps: [Step; 8],
) with scenarios {
  set_time_limit(5m)
  play(() => {
    (crew, ann, id) = anns_pipe([12])
    var screens: List<(Seen<Job>, Int)> = [(seen_job(crew, id), 0)]
    for step in steps {
      take_step(crew, ann, id, step) catch refusal { expect refusal.kind is :invalid }
      screens.push((seen_job(crew, id), moves_in_history(crew, id)))
    }

    (fresh, moves) = screens[screens.size - 1]
    for (seen, moves_then) in screens {
      if moves_then == moves and seen.value.to_dig == fresh.value.to_dig {
        expect seen.value == fresh.value
      } else {
        expect_out_of_date(crew, id, seen)
      }
    }
  })
}

fn moves_in_history(crew: TestClient, id: Str) -> Int {
  lines = crew.send(Server.history.latest(id, 100)).lines
  lines.count(line => line.event is :booked(_) | :opened | :closed | :reopened)
}

fn expect_out_of_date(crew: TestClient, id: Str, seen: Seen<Job>) {
  day = time.Date.parse("2027-03-09") else panic("that's a date")
  for call in [
    Server.trench.book(id, seen, day), Server.trench.open(id, seen),
    Server.trench.close(id, seen), Server.trench.reopen(id, seen),
  ] {
    expect crew.send(call) fails e and e.code == "changed_elsewhere"
  }
}

fn take_step(crew: TestClient, ann: TestClient, id: Str, step: Step) {
  match step {
    :book => book_day(crew, id, "2027-03-09")
    :open => open_trench(crew, id)
    :close => close_job(crew, id)
    :reopen => crew.send(Server.trench.reopen(id, seen_job(crew, id)))
    :record => crew.send(Server.findings.record(id, crack_at(12)))
    :move_line => {
      is_at_40 = crew.send(Server.pipes.report(id)).details.county_line == 40
      set_details(crew, id, Details {
        ..sample_details("ann"),
        county_line: if is_at_40 { 41 } else { 40 },
      })
    }
    :agree => agree_to(ann, id)
    :decline => decline_offer(ann, id)
  }
}
