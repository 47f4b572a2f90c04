import server/scenarios
import ./account { joined, signed_in }
import ./bill_lists
import ./main { play }
import ./pipe { Details, sample_details }
import ./pipes

with scenarios

test "a stranger can't keep the server busy with a long search, filter or order" {
  play(() => {
    terms = List.filled_by(1_000, i => "phase:{i}")
    query = each(
      Query { search: terms.join(" ") },
      Query { filter: terms.join(",") },
      Query { sort: terms.join(",") },
    )

    expect joined("mal").send(Server.board.overview(query)) fails e
      and e.message == "That search is too long."
    expect signed_in("admin").send(Server.bill_lists.overview(query)) fails e
      and e.message == "That search is too long."
  })
}

test "the crew can search for the longest address and name, with every filter" {
  play(() => {
    (address, name) = ("𠮷".repeat(120), "𠮟".repeat(100))
    crew = signed_in("admin")
    _ = crew.send(Server.pipes.add(Details { ..sample_details("ann"), address, owner_name: name }))
    filters = Phase.all.map(it => "phase:{it.name}") + Reply.all.map(it => "reply:{it.name}")
    query = Query { search: "{address} {name}", filter: filters.join(","), sort: "-feet_to_dig" }
    expect crew.send(Server.board.overview(query)).page.total == 1
  })
}
