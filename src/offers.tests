import tasks
import server/scenarios { TestClient, wait }
import ./account { joined }
import ./findings { digs }
import ./helpers/counties { anns_pipe }
import ./main { play }
import ./pipe { Details, crack_at, sample_details }
import ./pipes { set_details }
import ./trench { open_trench }

with scenarios

// The offer in the dig at this position, counting from the house.
pub fn seen_offer(person: TestClient, id: Str, position: Int = 0) -> Seen<Offer> {
  Seen.of(digs(person, id)[position].private else panic("that dig has no private feet"))
}

pub fn agree_to(person: TestClient, id: Str, position: Int = 0) {
  person.send(Server.offers.agree(id, seen_offer(person, id, position)))
}

pub fn decline_offer(person: TestClient, id: Str, position: Int = 0) {
  person.send(Server.offers.decline(id, seen_offer(person, id, position)))
}

pub fn first_choice(person: TestClient, id: Str) -> Choice? { seen_offer(person, id).value.choice }

test "an agreement survives findings that leave its price alone, and lapses at one that doesn't" {
  play(() => {
    (crew, ann, id) = anns_pipe()
    agree_to(ann, id)
    for foot in [38, 50, 75] { crew.send(Server.findings.record(id, crack_at(foot))) }
    expect first_choice(ann, id) == :agreed
    crew.send(Server.findings.record(id, crack_at(35)))
    expect first_choice(ann, id) is none and digs(ann, id)[0].lapses[0].price == 740

    // The price is back to $740, but Ann has been told that she's no longer bound.
    crew.send(Server.findings.remove(id, 6))
    expect first_choice(ann, id) is none
  })
}

test "an agreement lapses if the county line moves through it, and not for a corrected name" {
  play(() => {
    (crew, ann, id) = anns_pipe()
    agree_to(ann, id)
    set_details(crew, id, Details { ..sample_details("ann"), owner_name: "Ann Lee" })
    expect first_choice(ann, id) == :agreed
    set_details(crew, id, Details { ..sample_details("ann"), county_line: 41 })
    expect first_choice(ann, id) is none
  })
}

test "a new homeowner doesn't inherit an agreement" {
  play(() => {
    (crew, ann, id) = anns_pipe()
    agree_to(ann, id)
    set_details(crew, id, sample_details("bo"))
    expect first_choice(crew, id) is none and digs(crew, id)[0].lapses.is_empty()
  })
}

test "in an open trench, an edit with a new email address is refused whole if there's an agreement" {
  play(() => {
    (crew, ann, id) = anns_pipe()
    open_trench(crew, id)
    agree_to(ann, id)
    before = ann.send(Server.pipes.report(id))

    // Moving the line would lapse the agreement, which is no way round.
    sold = Details { ..sample_details("bo"), county_line: each(40, 30) }
    expect set_details(crew, id, sold) fails e
      and e.message.ends_with("Finish the agreed digs or book another day first.")
    expect ann.send(Server.pipes.report(id)) == before
  })
}

test "a declined offer in an open trench doesn't stop a new email address" {
  play(() => {
    (crew, ann, id) = anns_pipe()
    open_trench(crew, id)
    decline_offer(ann, id)
    set_details(crew, id, sample_details("bo"))
    expect first_choice(joined("bo"), id) is none
  })
}

test "only the homeowner answers" {
  play(() => {
    ((crew, ann, id), mal) = (anns_pipe(), joined("mal"))
    seen = seen_offer(ann, id)
    for call in [Server.offers.agree(id, seen), Server.offers.decline(id, seen)] {
      expect crew.send(call) fails e and e.message == "Only the homeowner can answer this offer."
      expect mal.send(call) fails e and e.kind is :not_found
    }
  })
}

test "an offer that's made up or out of date is refused" {
  play(() => {
    (crew, ann, id) = anns_pipe()
    real = seen_offer(ann, id).value
    cheaper = Offer { ..real, rate: 1, price: 4 }
    expect ann.send(Server.offers.agree(id, Seen.of(cheaper))) fails e and e.message == has_changed
    crew.send(Server.findings.record(id, crack_at(30)))
    expect ann.send(Server.offers.agree(id, Seen.of(real))) fails e and e.message == has_changed
  })
}

test "a late agreement doesn't undo a newer withdrawal" {
  play(() => {
    (_, ann, id) = anns_pipe()
    decline_offer(ann, id)
    late = Server.offers.agree(id, seen_offer(ann, id))
    wait(1s)
    agree_to(ann, id)
    decline_offer(ann, id)
    expect ann.send(late) fails e and e.message == has_changed
  })
}

test "an agreement that races a finding never stands at the old price" {
  play(() => {
    (crew, ann, id) = anns_pipe()
    racing = [
      (copy ann, Server.offers.agree(id, seen_offer(ann, id))),
      (crew, Server.findings.record(id, crack_at(30))),
    ]
    simulate(only: [], () => _ = tasks.map_index(2, i => racing[i].0.post_call(racing[i].1)))
    expect first_choice(ann, id) is none and seen_offer(ann, id).value.price == 1_850
  })
}
