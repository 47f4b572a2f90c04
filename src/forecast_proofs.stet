// Why the page's forecast has just the agreements that the server then lapses. In each lemma,
// `edited` is the pipe that's handed to `saving.save`, and `now` is what's saved of that.
import ../share/digs { Gap }
import ../share/feet { Foot }
import ../share/plans { Answer }
import ./pipe { Pipe }
import ./state { PipeChange }

// `warned` has just the agreements that have gone, apart from any that only gained feet.
pub spec fn lapses_just(warned: [Answer], was: Pipe, now: Pipe) -> Bool {
  every answer: Answer {
    warned.has(answer)
      == (answer.choice is :agreed
        and was.answers.has(answer)
        and not now.answers.has(answer)
        and not any later in now.answers { PipeChange { was, now }.extends(answer, later) })
  }
}

pub proof fn moving_line(was: Pipe, edited: Pipe, now: Pipe, gap: Gap) {
  require edited.is_amended_from(was) and now.is_what_stands_of(edited, gap)
  require edited.defects == was.defects and edited.defects_found == was.defects_found
  claim if edited.details.owner_email == was.details.owner_email {
    lapses_just(was.forecast(gap).if_line_moved(edited.details.county_line), was, now)
  }

  prove was.forecast(gap).defective_feet() == edited.defective_feet()
}

pub proof fn removing(was: Pipe, edited: Pipe, now: Pipe, gap: Gap, number: Int) {
  require edited.is_without(number, was) and now.is_what_stands_of(edited, gap)
  claim lapses_just(was.forecast(gap).if_removed(number), was, now)

  prove was.forecast(gap).if_removed(number) == edited.lapsing(gap)
}

// `recorded` is the pipe with its new defect, before its agreements were `extended`.
pub proof fn recording(
  was: Pipe,
  recorded: Pipe,
  edited: Pipe,
  now: Pipe,
  gap: Gap,
  foot: Foot,
  extended: [Answer],
) {
  spec plan = recorded.plan(gap)

  require recorded.defective_feet() == was.defective_feet() + [foot]
  require identical(recorded.details, was.details) and recorded.defects_found > was.defects_found
  require recorded.answers == was.answers.filter(answer => answer.choice is not :closed)
  require edited.is_extended_from(recorded, extended, gap)
  require now.is_what_stands_of(edited, gap)

  claim lapses_just(was.forecast(gap).if_recorded(foot), was, now)

  warned = was.forecast(gap).if_recorded(foot)
  prove now.plan(gap) == plan
  prove every answer: Answer {
    warned.has(answer)
      == (answer.choice is :agreed
        and was.answers.has(answer)
        and not plan.upholds(answer)
        and plan.extension_of(answer, recorded.answers) is none)
  }

  prove every answer in recorded.answers {
    if plan.extension_of(answer, recorded.answers) is some(later) {
      now.answers.has(later) and PipeChange { was, now }.extends(answer, later)
    } else {
      edited.answers.has(answer)
    }
  }

  prove every answer in was.answers {
    if answer.choice is :agreed and not warned.has(answer) {
      now.answers.has(answer)
        or any later in now.answers { PipeChange { was, now }.extends(answer, later) }
    }
  }

  prove every answer in warned {
    not now.answers.has(answer)
      and every later in now.answers { not PipeChange { was, now }.extends(answer, later) }
  }
}
