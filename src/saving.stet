// Every change to a pipe is saved through here, so no mutation can forget to lapse an agreement.
import server/private_rows { Private }
import ./pipe { Pipe }
import ./state { State }

pub fn save(edit db: State, id: Str, take pipe: Pipe) {
  _ = pipe.lapse_answers(db.gap)
  db.pipes.put(id, Private(pipe.owner(), pipe))
}
