// Why answering an offer, finishing a dig, recording or removing a defect and editing a pipe's
// details keep the rules. The prover follows the other mutations without this help. None of it is
// compiled.
import ../share/plans { Answer }
import ../share/terms { Terms }
import ./events { Event }
import ./pipe { Pipe, Repair }
import ./state { Author, PipeChange }

// The change keeps each proved rule in rules/pipes.stet, under terms that it leaves alone.
pub spec fn keeps_pipe_rules(change: PipeChange, author: Author, terms: Terms) -> Bool {
  change.leaves_work_to_crew(author)
    and change.leaves_answers_to_homeowner(author)
    and change.answers_only_open_offers(terms)
    and change.leaves_closing_to_crew(author, terms.gap)
    and change.honors_agreements(author, terms.gap)
    and change.spares_open_trench(false)
    and change.counts_moves()
    and change.keeps_finished_digs()
    and change.charges_only_as_agreed()
}

pub proof fn answering(
  was: Pipe,
  now: Pipe,
  author: Author,
  terms: Terms,
  given: Answer,
  line: Event,
) {
  spec change = PipeChange { was, now }

  require author.email == was.owner() and given.choice is not :closed
  require identical(now, Pipe { ..was, answers: now.answers, lapsed: now.lapsed })
  require every answer in now.answers { answer == given or was.answers.has(answer) }
  require every answer in was.answers { answer.feet == given.feet or now.answers.has(answer) }
  require state.is_open_to(was, given, terms)
  require if given.choice is :agreed { line == :agreed(given.feet, given.price()) }
  require every answer in was.answers {
    if answer.feet == given.feet and answer.choice is :agreed {
      was.stage is not :open
        and was.plan(terms.gap).upholds(answer)
        and line == :withdrew(given.feet)
    }
  }

  claim keeps_pipe_rules(change, author, terms)
  claim every owed in change.lines_owed(terms.gap) { owed == line }

  prove now.offers(terms.gap) == was.offers(terms.gap)
    and now.digs(terms.gap) == was.digs(terms.gap)
}

pub proof fn finishing(was: Pipe, now: Pipe, author: Author, terms: Terms, repair: Repair) {
  spec change = PipeChange { was, now }

  require author.is_crew and author.email != was.owner()
  require identical(now.details, was.details) and now.repairs == was.repairs + [repair]
  require now.stage == was.stage and now.moves == was.moves
  require repair.feet.private_part(was.details.county_line) == repair.agreement?.feet
  require repair.homeowner == was.details.owner_email
  require if repair.agreement is some(used) {
    used.choice is :agreed
      and was.answers.has(used)
      and not now.answers.has(used)
      and not now.offers(terms.gap).has(used.feet)
  }

  require every answer in now.answers { answer.choice is :closed or was.answers.has(answer) }
  require every answer in was.answers {
    answer.choice is not :agreed or now.answers.has(answer) or repair.agreement == answer
  }

  claim keeps_pipe_rules(change, author, terms)
  claim every owed in change.lines_owed(terms.gap) {
    owed == :finished(repair.feet, repair.agreement?.price())
  }

  prove now.repairs[was.repairs.size..] == [repair]
}

// `recorded` is the pipe with its new defect, `edited` has the `extended` agreements too, and `now`
// is what's saved of that.
pub proof fn finding(
  was: Pipe,
  recorded: Pipe,
  edited: Pipe,
  now: Pipe,
  author: Author,
  terms: Terms,
  extended: [Answer],
) {
  spec change = PipeChange { was, now }

  require author.is_crew and author.email != was.owner()
  require identical(now.details, was.details) and now.repairs == was.repairs
  require now.moves > was.moves or (now.moves == was.moves and now.stage == was.stage)
  require now.defects_found > was.defects_found
  require every answer: Answer {
    recorded.answers.has(answer) == (was.answers.has(answer) and answer.choice is not :closed)
  }

  require edited.is_extended_from(recorded, extended, terms.gap)
  require now.is_what_stands_of(edited, terms.gap)

  claim keeps_pipe_rules(change, author, terms)
  claim every owed in change.lines_owed(terms.gap) {
    (any later in extended { owed == :extended(later.feet, later.price()) })
      or any answer in edited.answers {
        answer.choice is :agreed
          and not edited.plan(terms.gap).upholds(answer)
          and owed == :lapsed(answer.feet, answer.price())
      }
  }

  prove now.digs(terms.gap) == edited.digs(terms.gap)
  prove every later in extended {
    every earlier in recorded.answers {
      if plans.may_extend(recorded.answers, earlier, later) { change.extends(earlier, later) }
    }
  }

  prove every later in extended {
    change.is_extension(later) and now.answers.has(later) and not was.answers.has(later)
  }

  prove every answer in now.answers { was.answers.has(answer) or extended.has(answer) }
  prove every answer in was.answers {
    if answer.choice is :agreed and not edited.answers.has(answer) {
      any later in extended { change.extends(answer, later) }
    }
  }

  made = now.answers.filter(answer => answer.choice is :agreed and not was.answers.has(answer))
  prove every answer: Answer { made.has(answer) == extended.has(answer) }
  prove every answer in was.answers {
    if answer.choice is :agreed and not made.any(later => change.extends(answer, later)) {
      edited.answers.has(answer)
    }
  }

  prove every later in made {
    change.making_of(later) == :extended(later.feet, later.price())
  }

  prove now.repairs[was.repairs.size..].is_empty()

  // An agreement's earlier feet can't be on offer beside those that it now has.
  prove every later in extended {
    every earlier in was.answers {
      if change.extends(earlier, later) { not now.plan(terms.gap).upholds(earlier) }
    }
  }
}

// `edited` is the pipe with its new details or without a defect, and `now` is what's saved of that.
pub proof fn amending(was: Pipe, edited: Pipe, now: Pipe, author: Author, terms: Terms) {
  spec change = PipeChange { was, now }

  require author.is_crew and author.email != was.owner() and author.email != edited.owner()
  require was.has_one_answer_each() and not was.is_closed_with_answers()
  require edited.is_amended_from(was) and now.is_what_stands_of(edited, terms.gap)

  claim edited.has_one_answer_each() and not edited.is_closed_with_answers()
  claim keeps_pipe_rules(change, author, terms)
  claim every owed in change.lines_owed(terms.gap) {
    if was.details.owner_email != edited.details.owner_email {
      owed == :transferred
    } else {
      any answer in edited.answers {
        answer.choice is :agreed
          and not edited.plan(terms.gap).upholds(answer)
          and owed == :lapsed(answer.feet, answer.price())
      }
    }
  }
}
