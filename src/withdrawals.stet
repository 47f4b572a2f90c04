// The limit on changes of mind, each of which stays in a pipe's history for good.
import calls
import server/backend { User }
import ./access
import ./state { State }

const max_withdrawals = 10
const period = 24h

// How long until the user may make a new agreement on this pipe, or none if they may now.
pub fn time_to_wait(db: State, user: User, id: Str, now: Moment) -> Duration? {
  latest = access.own_withdrawals(db, user, id, max_withdrawals)
  age = now - try latest.get(max_withdrawals - 1)
  if age < period { period - age } else { none }
}

pub fn check_may_agree(db: State, user: User, id: Str, now: Moment) {
  wait = time_to_wait(db, user, id, now) else return
  fail calls.invalid(
    "You've withdrawn at least {max_withdrawals} times on this pipe in 24 hours. You can agree again in {in_words(wait)}."
  )
}

// This rounds up, so that nobody comes back too soon.
fn in_words(wait: Duration) -> Text {
  total = (wait + 1m - 1us) / 1m
  (hours, minutes) = (total / 60, total % 60)
  var parts = List<Text>()
  if hours > 0 { parts.push(hours.with_noun("hour", "hours")) }
  if minutes > 0 { parts.push(minutes.with_noun("minute", "minutes")) }
  parts.join(" and ")
}
