import tasks
import server/scenarios { TestClient, kill, start }
import ../share/feet { Foot }
import ./account { joined, signed_in }
import ./main { play }
import ./people { invited }
import ./pipe { crack_at }
import ./pipes { add_pipe }
import ./report { Dig }

with scenarios

// Adds a pipe that has a crack at each of these feet, and returns its id.
pub fn inspect(crew: TestClient, owner: Str, cracks: [Foot]) -> Text {
  id = add_pipe(crew, owner)
  for foot in cracks { crew.send(Server.findings.record(id, crack_at(foot))) }
  id
}

pub fn digs(person: TestClient, id: Str) -> List<Dig> { person.send(Server.pipes.report(id)).digs }

fn prices(person: TestClient, id: Str) -> List<Text> {
  digs(person, id).map(dig => "{dig.feet.label()} {dig.private?.price else 0}")
}

test "findings become digs, and only the private feet have a price" {
  play(() => {
    id = inspect(signed_in("admin"), "ann", [44, 70, 12, 36])
    expect prices(joined("ann"), id) == ["12–13 ft 185.00", "36–45 ft 740.00", "70–71 ft 0.00"]
  })
}

test "removing a defect splits the dig that it held together" {
  play(() => {
    crew = signed_in("admin")
    id = inspect(crew, "ann", [10, 18, 26])
    crew.send(Server.findings.remove(id, 2))
    expect prices(crew, id) == ["10–11 ft 185.00", "26–27 ft 185.00"]
    expect crew.send(Server.findings.remove(id, 2)) fails e and e.message.contains("already been")
  })
}

test "nobody changes the findings on their own pipe, and a stranger can't tell that it exists" {
  play(() => {
    id = inspect(signed_in("admin"), "ann", [10])
    ((ann, _), mal) = (invited("ann", each(:homeowner, :crew)), joined("mal"))
    for call in [Server.findings.record(id, crack_at(5)), Server.findings.remove(id, 1)] {
      expect ann.send(call) fails e and e.kind is :forbidden
      expect mal.send(call) fails e and e.kind is :not_found
    }

    expect digs(mal, id) fails e and e.kind is :not_found
  })
}

test "findings that two of the crew send at once are all kept" {
  play(() => {
    crew = [signed_in("admin"), invited("cruz", :crew).0]
    id = add_pipe(crew[0], "ann")
    simulate(only: [], () => {
      _ = tasks.map_index(4, i => {
        crew[i % 2].post_call(Server.findings.record(id, crack_at(Foot(9 * i))))
      })
    })

    expect prices(crew[0], id) == ["0–28 ft 5180.00"]
  })
}

test "a finding is recorded once, even if it's sent again after a restart" {
  play(() => {
    crew = signed_in("admin")
    id = add_pipe(crew, "ann")
    same_call = crew.with_header("idempotency-key", "first-finding")
    same_call.send(Server.findings.record(id, crack_at(5)))
    kill()
    start([])
    same_call.send(Server.findings.record(id, crack_at(5)))
    expect digs(crew, id)[0].defects.size == 1
  })
}
