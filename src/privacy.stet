// Proves that asking for someone else's pipe tells a homeowner nothing, even by how it's refused.
// Nothing calls this. The lists of pipes have their claims in access.stet.
import calls { CallError }
import error
import server/backend { User }
import ./bills { Link }
import ./history { History, LineCount }
import ./pipe { Details }
import ./pipes
import ./report { Report }
import ./roles { Role }
import ./state { State }

// Every query that takes a pipe's id. Add a case for each new one.
pub type Question = report | details | history(LineCount) | bills

type Outcome =
  | report(Report)
  | details(Details)
  | history(History)
  | bills(List<Link>)
  | refused(CallError)
  | broke(error.Error)

fn outcome(db: State, user: User, question: Question, id: Text) -> Outcome {
  reply(db, user, question, id) catch failure {
    match failure {
      CallError(refusal) => :refused(refusal)
      error.Error(problem) => :broke(problem)
    }
  }
}

fn reply(db: State, user: User, question: Question, id: Text) -> Outcome {
  match question {
    :report => :report(pipes.report(user, db, id))
    :details => :details(pipes.details_to_edit(user, db, id))
    :history(count) => :history(history.latest(user, db, id, count))
    :bills => :bills(bills.of_digs(user, db, id))
  }
}

// A stranger gets just what they would if there were no such pipe.
pub fn hidden_pipe_seems_missing(
  edit db: State,
  user: User,
  question: Question,
  id: Text,
) -> ProofOnly<Bool> fails nothing {
  claim result

  is_theirs = db.pipes.get(id)?.owner == db.people.get(user.id)?.email
  if is_theirs or user.role >= Role.crew.rank() { return proof_only(true) }

  with_pipe = outcome(db, user, question, id)
  db.pipes.remove(id)
  without_pipe = outcome(db, user, question, id)
  proof_only(identical(with_pipe, without_pipe) and with_pipe is :refused(_))
}
