import tasks
import server/scenarios { TestClient, checkpoint, wait }
import ./account { joined, signed_in }
import ./bills { read_bill }
import ./findings { digs, inspect }
import ./helpers/counties { anns_pipe }
import ./history
import ./main { play }
import ./offers { agree_to, decline_offer, first_choice, seen_offer }
import ./people { invited }
import ./pipe { Details, crack_at, sample_details }
import ./pipes { set_details }
import ./report { Report }

with scenarios

fn read(person: TestClient, id: Str) -> Report { person.send(Server.pipes.report(id)) }

pub fn seen_job(person: TestClient, id: Str) -> Seen<Job> { Seen.of(read(person, id).job) }

pub fn book_day(crew: TestClient, id: Str, day: Str) {
  date = time.Date.parse(day) else panic("that isn't a date")
  crew.send(Server.trench.book(id, seen_job(crew, id), date))
}

pub fn open_trench(crew: TestClient, id: Str) {
  crew.send(Server.trench.open(id, seen_job(crew, id)))
}

pub fn finish_dig(crew: TestClient, id: Str, position: Int = 0) {
  crew.send(Server.trench.finish(id, Seen.of(digs(crew, id)[position])))
}

pub fn close_job(crew: TestClient, id: Str) {
  crew.send(Server.trench.close(id, seen_job(crew, id)))
}

test "an agreed dig is finished whole, at the agreed price, and then the line is fixed" {
  play(() => {
    (crew, ann, id) = anns_pipe()
    expect finish_dig(crew, id) fails e and e.message.starts_with("Open the trench")
    open_trench(crew, id)
    agree_to(ann, id)
    expect decline_offer(ann, id) fails e and e.message.contains("too late to withdraw")
    expect close_job(crew, id) fails e and e.message.starts_with("Finish the county's digs")
    finish_dig(crew, id)
    expect read(ann, id).totals.charged == 740 and read(ann, id).totals.agreed == 0
    expect set_details(crew, id, Details { ..sample_details("ann"), county_line: 45 }) fails e
      and e.message == "The county line can't move once a dig is finished."
    expect set_details(crew, id, Details { ..sample_details("ann"), length: 44 }) fails e
      and e.message == "That would leave a finished dig off the pipe."
  })
}

test "with no agreement only the county's feet are repaired, and the offer closes" {
  play(() => {
    (crew, ann, id) = anns_pipe()
    open_trench(crew, id)
    finish_dig(crew, id)
    expect digs(ann, id).map(dig => dig.feet.label()) == ["36–37 ft", "40–45 ft"]
    expect read(ann, id).totals.charged == 0
    expect agree_to(ann, id) fails e and e.message.starts_with("This offer has closed")
    expect finish_dig(crew, id) fails e and e.message == "The homeowner hasn't agreed to this dig."
  })
}

test "an offer that has closed is made again if the county has to come back" {
  play(() => {
    (crew, bo) = (invited("cruz", :crew).0, joined("bo"))
    id = inspect(crew, "bo", [39, 44])
    open_trench(crew, id)
    finish_dig(crew, id)
    crew.send(Server.findings.record(id, crack_at(41)))
    expect first_choice(bo, id) is none
  })
}

test "someone who was told that they could withdraw isn't bound once they can't" {
  play(() => {
    (crew, ann, id) = anns_pipe()
    agreeing = Server.offers.agree(id, seen_offer(ann, id))
    open_trench(crew, id)
    expect ann.send(agreeing) fails e and e.message.starts_with("This offer has changed")
  })
}

test "closing a job ends its offers, until it's reopened or there's a new finding" {
  play(() => {
    (crew, bo) = (invited("cruz", :crew).0, joined("bo"))
    id = inspect(crew, "bo", [10])
    expect open_trench(crew, id) fails e and e.message.starts_with("There's nothing to dig")
    close_job(crew, id)
    expect agree_to(bo, id) fails e and e.message.starts_with("This offer has closed")
    expect book_day(crew, id, "2027-03-09") fails e and e.message.starts_with("This job is closed")
    crew.send(
      each(Server.trench.reopen(id, seen_job(crew, id)), Server.findings.record(id, crack_at(70)))
    )
    agree_to(bo, id)
  })
}

test "a day can be booked until it's over everywhere, and up to a year ahead" {
  play(() => {
    // It's 09:00 UTC on March 1, and still February 28 in Hawaii.
    (crew, _, id) = anns_pipe()
    book_day(crew, id, "2027-02-28")
    expect book_day(crew, id, "2027-02-27") fails e and e.message == "That day has passed."
    expect book_day(crew, id, "2207-03-09") fails e and e.message == "Choose a day within a year."
  })
}

test "a homeowner can't do the crew's part" {
  play(() => {
    (crew, ann, id) = anns_pipe()
    expect book_day(ann, id, "2027-03-09") fails e and e.kind is :forbidden
    expect open_trench(ann, id) fails e and e.kind is :forbidden
    open_trench(crew, id)
    expect finish_dig(ann, id) fails e and e.kind is :forbidden
    finish_dig(crew, id)
    expect close_job(ann, id) fails e and e.kind is :forbidden
    close_job(crew, id)
    expect ann.send(Server.trench.reopen(id, seen_job(ann, id))) fails e and e.kind is :forbidden
  })
}

test "the crew can't act from a screen that has missed an agreement or a booking" {
  play(() => {
    (crew, ann, id) = anns_pipe()
    opening = Server.trench.open(id, seen_job(crew, id))
    book_day(crew, id, "2027-03-09")
    expect crew.send(opening) fails e and e.code == "changed_elsewhere"
    open_trench(crew, id)
    finishing = Server.trench.finish(id, Seen.of(digs(crew, id)[0]))
    agree_to(ann, id)
    expect crew.send(finishing) fails e and e.message == dig_has_changed
    expect first_choice(ann, id) == :agreed
  })
}

test "a late Close doesn't undo a Reopen" {
  play(() => {
    (crew, (colleague, _), ann) = (signed_in("admin"), invited("cruz", :crew), joined("ann"))
    id = inspect(crew, "ann", [12])
    late_close = Server.trench.close(id, seen_job(crew, id))
    close_job(colleague, id)
    colleague.send(Server.trench.reopen(id, seen_job(colleague, id)))
    wait(5s)

    (lines, since) = (ann.send(Server.history.latest(id, 100)), checkpoint())
    expect crew.send(late_close) fails e and e.code == "changed_elsewhere"
    wait(5s)
    expect ann.send(Server.history.latest(id, 100)) == lines
    expect since.outgoing_calls("MAIL").is_empty()

    ann_agrees = each(true, false)
    if ann_agrees { agree_to(ann, id) } else { close_job(crew, id) }
    expect read(ann, id).totals.agreed == if ann_agrees { 185 } else { 0 }
    expect read(ann, id).job.stage == if ann_agrees { :inspected } else { :closed }
  })
}

test "a dig that two of the crew finish at once is charged once" {
  play(() => {
    (admin, ann, id) = anns_pipe()
    agree_to(ann, id)
    open_trench(admin, id)
    finishing = Server.trench.finish(id, Seen.of(digs(admin, id)[0]))
    crew = [admin, invited("cruz", :crew).0]
    replies = simulate(only: [], () => tasks.map_index(2, i => crew[i].post_call(finishing)))
    expect replies.count(reply => reply.status() == 200) == 1
    expect read(ann, id).totals.charged == 740
  })
}

test "a dig is charged once, even if the server crashes or its disk fails" {
  play(() => {
    (crew, ann, id) = anns_pipe()
    agree_to(ann, id)
    open_trench(crew, id)
    finishing = Server.trench.finish(id, Seen.of(digs(crew, id)[0]))
    same_call = crew.with_header("idempotency-key", "finish")
    _ = simulate(() => same_call.post_call(finishing))
    same_call.send(finishing)
    expect read(ann, id).totals.charged == 740 and digs(ann, id).size == 1
    expect read_bill(ann, 1).balance == 740
    expect read_bill(ann, 2) fails e and e.kind is :not_found
  })
}
