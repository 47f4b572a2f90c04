// Answering the offer to repair a dig's private feet. Each mutation takes the offer as it was
// shown, so nobody answers one that they haven't seen.
import calls { Seen }
import server/backend { Tx, User }
import ./access
import ./events { Event }
import ./pipe { Answer, Choice, Pipe }
import ./report { Offer }
import ./saving
import ./state { State }

export mutation agree(user: User, edit db: State, edit tx: Tx, id: Text, seen: Seen<Offer>) {
  answer(user, edit db, edit tx, id, seen, :agreed)
}

// This also withdraws an agreement.
export mutation decline(user: User, edit db: State, edit tx: Tx, id: Text, seen: Seen<Offer>) {
  answer(user, edit db, edit tx, id, seen, :declined)
}

fn answer(user: User, edit db: State, edit tx: Tx, id: Str, seen: Seen<Offer>, choice: Choice) {
  var pipe = access.pipe_to_answer_for(db, user, id)
  offer = unchanged_offer(db, pipe, seen)
  if offer.choice == choice { return }
  if offer.choice == :closed {
    fail calls.invalid("This offer has closed, as the crew have moved on.")
  }

  if offer.choice == :agreed and offer.is_final {
    fail calls.invalid("The trench is open, so it's too late to withdraw.")
  }

  pipe.give_answer(Answer { feet: offer.feet, rate: offer.rate, choice, at: tx.now })
  saving.save(edit db, edit tx, id, pipe, [event_for(offer, choice)])
}

fn event_for(offer: Offer, choice: Choice) -> Event {
  if choice is :agreed { return :agreed(offer.feet, offer.price) }
  if offer.choice == :agreed { :withdrew(offer.feet) } else { :declined(offer.feet) }
}

const has_changed = "This offer has changed since you saw it. Look it over, and decide again."

fn unchanged_offer(db: State, pipe: Pipe, seen: Seen<Offer>) -> Offer {
  feet = seen.value.feet
  if not pipe.offers(db.gap).has(feet) { fail calls.invalid(has_changed) }
  offer = Offer(pipe, feet, db.rate)
  seen.check_unchanged(offer, message: has_changed)
  offer
}
