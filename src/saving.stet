// Every change to a pipe is saved through here.
import server/private_rows { Private }
import ./pipe { Pipe }
import ./state { State }

pub fn save(edit db: State, id: Str, take pipe: Pipe) {
  db.pipes.put(id, Private("{pipe.details.owner_email}", pipe))
}
