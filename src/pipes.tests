import extra/data_table { Query }
import server/scenarios { TestClient, anonymous }
import ./account { joined, signed_in }
import ./board
import ./findings { inspect }
import ./helpers/counties { anns_pipe }
import ./history
import ./main { play }
import ./offers { agree_to, decline_offer }
import ./people { invited }
import ./pipe { sample_details }
import ./trench { open_trench }

with scenarios

pub fn add_pipe(crew: TestClient, owner: Str) -> Text {
  crew.send(Server.pipes.add(sample_details(owner)))
}

pub fn set_details(person: TestClient, id: Str, details: Details) {
  seen = person.send(Server.pipes.report(id)).details
  _ = person.send(Server.pipes.update(id, Edit.of(seen, details)))
}

fn addresses(person: TestClient) -> List<Text> {
  person.send(Server.board.overview(Query {})).page.rows.map(row => copy row.address)
}

test "homeowners list only their own pipes, even ones from before they joined" {
  play(() => {
    (crew, _) = invited("cruz", :crew)
    for owner in ["ann", "bo"] { _ = add_pipe(crew, owner) }
    expect addresses(joined("ANN")) == ["12 ann Lane"]
    expect addresses(joined("mal")).is_empty()
    expect addresses(crew) == ["12 ann Lane", "12 bo Lane"]
    expect addresses(anonymous()) fails e and e.kind is :signed_out
  })
}

test "only the crew add pipes, and never their own" {
  play(() => {
    expect add_pipe(joined("ann"), "bo") fails e and e.kind is :forbidden
    expect add_pipe(signed_in("admin"), "admin") fails e and e.message.contains("your own pipe")
  })
}

test "an address has one pipe, and its county line is on it" {
  play(() => {
    crew = signed_in("admin")
    _ = add_pipe(crew, "ann")
    same_house = Details { ..sample_details("bo"), address: " 12  ANN lane" }
    expect crew.send(Server.pipes.add(same_house)) fails e
      and e.message == "That address already has a pipe."
    expect crew.send(Server.pipes.add(Details { ..sample_details("bo"), county_line: 81 })) fails e
      and e.message == "The pipe is only 80 ft long."
  })
}

test "an address that's pasted with a no-break space doesn't get a second pipe" {
  play(() => {
    crew = signed_in("admin")
    _ = add_pipe(crew, "ann")
    pasted = Details { ..sample_details("ann"), address: "12\u{a0}ann Lane" }
    expect crew.send(Server.pipes.add(pasted)) fails e
      and e.message == "That address already has a pipe."
  })
}

test "a pipe that's given to another address leaves its old homeowner" {
  play(() => {
    (crew, ann, bo) = (signed_in("admin"), joined("ann"), joined("bo"))
    id = add_pipe(crew, "ann")
    expect set_details(ann, id, sample_details("bo")) fails e and e.kind is :forbidden
    expect ann.send(Server.pipes.remove(id, Seen.of(sample_details("ann")))) fails e
      and e.kind is :forbidden
    expect set_details(crew, id, sample_details("admin")) fails e and e.kind is :forbidden
    set_details(crew, id, sample_details("bo"))
    expect addresses(ann).is_empty() and addresses(bo) == ["12 bo Lane"]
    expect ann.send(Server.pipes.report(id)) fails e and e.kind is :not_found
  })
}

test "a new homeowner isn't sent the name that was entered for the last one, even as crew" {
  play(() => {
    (crew, (bo, _)) = (signed_in("admin"), invited("bo", each(:homeowner, :crew)))
    id = add_pipe(crew, "ann")
    expect names_shown(joined("ann"), id) == ["ann", "ann"]
    sold = Details { ..sample_details("bo"), owner_name: "ann" }
    for details in [copy sold, Details { ..sold, length: 90 }] {
      set_details(crew, id, details)
      expect names_shown(bo, id) == ["Homeowner", "Homeowner"]
      expect bo.send(Server.pipes.mine())[0].details.owner_name == "Homeowner"
      expect bo.send(Server.board.overview(Query { search: "ann" })).page.total == 0
      expect names_shown(crew, id) == ["ann", "ann"]
    }

    set_details(crew, id, sample_details("bo"))
    expect names_shown(bo, id) == ["bo", "bo"]
    set_details(crew, id, sample_details("cy"))
    expect names_shown(joined("cy"), id) == ["cy", "cy"]
  })
}

// In the pipe's report, and in the table.
fn names_shown(person: TestClient, id: Str) -> List<Text> {
  row = person.send(Server.board.overview(Query {})).page.rows[0]
  [person.send(Server.pipes.report(id)).details.owner_name, row.owner_name]
}

// ## Removing a pipe

pub fn remove_with_defects(crew: TestClient, id: Str) {
  report = crew.send(Server.pipes.report(id))
  for defect in report.digs.flat_map(dig => copy dig.defects) {
    crew.send(Server.findings.remove(id, defect.number))
  }

  crew.send(Server.pipes.remove(id, Seen.of(report.details)))
}

type Ending = lapsed | lapsed_in_trench | withdrawn | sold

test "a pipe that anyone has agreed on isn't removed, however that ended" {
  play(() => {
    ((admin, ann, id), (crew, _)) = (anns_pipe(), invited("cruz", :crew))
    agree_to(ann, id)
    var owner = copy ann
    match each(Ending.all) {
      :lapsed => {}
      :lapsed_in_trench => open_trench(crew, id)
      :withdrawn => decline_offer(ann, id)
      :sold => {
        set_details(crew, id, sample_details("bo"))
        owner = joined("bo")
      }
    }

    for person in [crew, admin] {
      expect remove_with_defects(person, id) fails e
        and e.message
          == "A homeowner has agreed to a repair on this pipe before, so it can't be removed. Its history is the record of that."
    }

    lines = owner.send(Server.history.latest(id, 99)).lines
    expect lines.any(line => line.event is :agreed(_, price) and price == 740)
  })
}

test "a pipe whose offers were only declined can be removed, whatever was agreed on another" {
  play(() => {
    (crew, ann, id) = anns_pipe()
    decline_offer(ann, id)
    agree_to(joined("bo"), inspect(crew, "bo", [5]))
    remove_with_defects(crew, id)
    expect addresses(crew) == ["12 bo Lane"]
  })
}
