// Starts on what the first release saved, which took a no-break space for part of an address.
import server/private_rows { Private }
import server/scenarios { checkpoint, program_is_running, start, wait }
import ../account { signed_in }
import ../main { play }
import ../pipe { house }
import ../pipes
import ./fakes { FirstPipe, FirstRelease, save_as }

with scenarios

fn save_pipe(id: Str, address: Str) {
  pipe = FirstPipe { details: house(address) }
  save_as<FirstRelease>((db, _) => db.pipes.put(id, Private("ann@example.com", pipe)))
}

test "two pipes for one house stop a start, until the first release has changed one's address" {
  play(autostart: false, () => {
    ids: List<Text> = ["typed-pipe", "pasted-pipe"]
    save_pipe(ids[0], "77 Oak St")
    save_pipe(ids[1], "77\u{a0}Oak St")
    since = checkpoint()
    start([])
    wait(5s)
    expect not program_is_running() and since.exit_codes() == [2]
    expect since.log_lines().any(line => ids.all(id => line.contains(id)))

    save_pipe(ids[1], "79 Oak St")
    start([])
    crew = signed_in("admin")
    expect ids.map(id => Text(crew.send(Server.pipes.report(id)).details.address))
      == ["77 Oak St", "79 Oak St"]
  })
}
