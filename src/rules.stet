// The tests behind `State.rules`. Most compare a pipe before a change with the same pipe after it.
// The first is none for a pipe that's being added, and the second for one that's being removed.
import ../share/digs { Gap }
import ./pipe { Pipe }

// Whoever a change is made for.
pub data Author { email: Text?, is_crew: Bool }

fn Author.owns(self, pipe: Pipe?) -> Bool { pipe is some(found) and @email == found.owner() }

pub fn only_crew_do_the_work(author: Author, before: Pipe?, after: Pipe?) -> Bool {
  if not author.owns(before) and not author.owns(after) { return author.is_crew }
  (some(was), some(now)) = (before, after) else return false
  now == Pipe { ..was, answers: now.answers, lapsed: now.lapsed }
}

pub fn only_homeowner_answers(author: Author, before: Pipe?, after: Pipe?) -> Bool {
  now = after else return true
  author.owns(now) or now.answers.all(answer => {
    answer.choice is :closed
      or (before is some(was) and was.owner() == now.owner() and was.answers.has(answer))
  })
}

pub fn answers_fit(pipe: Pipe, gap: Gap) -> Bool {
  offers = pipe.offers(gap)
  pipe.answers.all(answer => offers.has(answer.feet))
}
