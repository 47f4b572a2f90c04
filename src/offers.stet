// Answering the offer to repair a dig's private feet. Each mutation takes the offer as it was
// shown, so nobody answers one that they haven't seen.
import calls { Seen }
import server/backend { Tx, User }
import ../share/plans { Answer, Choice }
import ../share/terms { is_minimum_charge }
import ./access
import ./credit
import ./events { Event }
import ./fair_changes
import ./pipe { Pipe }
import ./report { Offer }
import ./saving
import ./state { State }
import ./withdrawals

export mutation agree(user: User, edit db: State, edit tx: Tx, id: Text, seen: Seen<Offer>) {
  spec shown = seen.value
  spec is_too_soon =
    shown.choice != :agreed and withdrawals.time_to_wait(old db, user, id, old tx.now) is not none
  spec is_behind = shown.choice != :agreed and credit.has_overdue_bill(old db, user, old tx.now)

  // This binds the homeowner to the feet and the price that they were shown, and to nothing else.
  claim if succeeds and (old db).is_valid() {
    has_answered(answers(old db, id), answers(db, id), shown, :agreed)
  }

  claim succeeds == (may_answer(old db, user, id, shown) and not is_too_soon and not is_behind)
  claim if succeeds { state.keeps_rules(old db, db, user, id) } else { identical(db, old db) }
  claim if succeeds and (old db).is_valid() { state.is_recorded(old db, db, id) }

  answer(user, edit db, edit tx, id, seen, :agreed)
}

// This also withdraws an agreement.
export mutation decline(user: User, edit db: State, edit tx: Tx, id: Text, seen: Seen<Offer>) {
  spec shown = seen.value
  spec is_too_late = shown.choice == :agreed and shown.is_final

  claim if succeeds and (old db).is_valid() {
    has_answered(answers(old db, id), answers(db, id), shown, :declined)
  }

  claim succeeds == (may_answer(old db, user, id, shown) and not is_too_late)
  claim if succeeds { state.keeps_rules(old db, db, user, id) } else { identical(db, old db) }
  claim if succeeds and (old db).is_valid() { state.is_recorded(old db, db, id) }

  answer(user, edit db, edit tx, id, seen, :declined)
}

spec fn answers(db: State, id: Str) -> [Answer] { db.pipe(id)?.answers else [] }

// The feet that were shown now have this choice, and an agreement is to the price that was shown.
spec fn has_answered(was: [Answer], now: [Answer], shown: Offer, choice: Choice) -> Bool {
  is_answered = any given in now { given.feet == shown.feet }
  is_as_shown = every given in now {
    if given.feet == shown.feet {
      given.choice == choice and (choice is not :agreed or given.price() == shown.price)
    }
  }

  others_stay = every other: Answer { other.feet == shown.feet or now.has(other) == was.has(other) }
  is_answered and is_as_shown and others_stay
}

// It's the user's pipe, and `shown` is an open offer on it, as it now stands.
spec fn may_answer(db: State, user: User, id: Str, shown: Offer) -> Bool {
  opaque

  pipe = access.visible(db, user, id) else return false
  db.people.row(user.id)?.email == pipe.owner()
    and pipe.plan(db.gap).dig_offering(shown.feet) is some(dig)
    and report.offer_on(pipe, dig, db.terms()) == shown
    and shown.choice != :closed
}

fn answer(user: User, edit db: State, edit tx: Tx, id: Str, seen: Seen<Offer>, choice: Choice) {
  require choice is not :closed
  claim if succeeds and (old db).is_valid() {
    has_answered(answers(old db, id), answers(db, id), seen.value, choice)
  }

  claim if succeeds { state.keeps_rules(old db, db, user, id) } else { identical(db, old db) }
  claim if succeeds and (old db).is_valid() { state.is_recorded(old db, db, id) }

  var pipe = access.pipe_to_answer_for(db, user, id)
  offer = unchanged_offer(db, pipe, seen)
  if offer.choice == choice { return }
  if offer.choice == :closed {
    fail calls.invalid("This offer has closed, as the crew have moved on.")
  }

  if offer.choice == :agreed and offer.is_final {
    fail calls.invalid("The trench is open, so it's too late to withdraw.")
  }

  if choice is :agreed {
    credit.check_may_agree(db, user, tx.now)
    withdrawals.check_may_agree(db, user, id, tx.now)
  }

  given = Answer {
    feet: offer.feet,
    rate: offer.rate,
    choice,
    at: tx.now,
    minimum: db.minimum,
    is_at_minimum: is_minimum_charge(offer.price, offer.feet, offer.rate),
  }

  pipe.give_answer(given)
  saving.save(edit db, edit tx, id, pipe, [event_for(offer, choice)])

  proof if (old db).is_valid() and ((old db).pipe(id), db.pipe(id)) is (some(was), some(now)) {
    prove every earlier in was.answers {
      earlier.feet != offer.feet or offer.choice == earlier.choice
    }

    prove every earlier in was.answers { was.plan(db.gap).upholds(earlier) }
    prove now.digs(db.gap) == was.digs(db.gap)
    prove state.is_open_to(was, given, db.terms())
    author = (old db).author(user.id, user.role)
    fair_changes.answering(was, now, author, db.terms(), given, event_for(offer, choice))
    prove db.is_valid()
    prove state.has_new_line(id, event_for(offer, choice), old db, db)
  }
}

fn event_for(offer: Offer, choice: Choice) -> Event {
  if choice is :agreed { return :agreed(offer.feet, offer.price) }
  if offer.choice == :agreed { :withdrew(offer.feet) } else { :declined(offer.feet) }
}

const has_changed = "This offer has changed since you saw it. Look it over, and decide again."

fn unchanged_offer(db: State, pipe: Pipe, seen: Seen<Offer>) -> Offer {
  dig = pipe.plan(db.gap).dig_offering(seen.value.feet) else fail calls.invalid(has_changed)
  offer = report.offer_on(pipe, dig, db.terms()) else panic("that dig has those feet")
  seen.check_unchanged(offer, message: has_changed)
  offer
}
