// A pipe as the page is shown it.
import ../share/defects { Defect }
import ../share/digs { Gap }
import ../share/feet { Stretch, length_of }
import ../share/terms { Rate, Terms, Usd, price }
import ./pipe { Answer, Choice, Details, Pipe, Repair, Stage }

// A dig's private feet, with all that the homeowner's answer depends on. `choice` is none until
// there's an answer. `answered_at` tells an answer from the same one that was given earlier.
// `is_final` means that an agreement can't be withdrawn.
pub data Offer {
  feet: Stretch,
  rate: Rate,
  price: Usd,
  choice: Choice?,
  answered_at: Moment?,
  is_final: Bool = false,
}

// An agreement that has lapsed, and hasn't been answered again.
pub data Lapse { feet: Stretch, price: Usd }

// `id` is the number of the dig's oldest defect, so it stays the same as the dig grows.
// `to_dig` is the part that the crew still have to dig, as things stand.
pub data Dig {
  key id: Int,
  feet: Stretch,
  private: Offer?,
  county: Stretch?,
  defects: List<Defect>,
  lapses: List<Lapse> = [],
  to_dig: Stretch? = none,
  finished_at: Moment? = none,
}

// What the crew go by when they move a job to another stage.
pub data Job { stage: Stage, unfinished: List<Stretch> }

// `undecided` is the price of the offers that have no answer. An `agreed` price moves to `charged`
// when its dig is finished.
pub data Totals {
  county_feet: Int = 0,
  private_feet: Int = 0,
  undecided: Usd = 0,
  agreed: Usd = 0,
  charged: Usd = 0,
}

// The digs are in order, starting from the house.
pub data Report {
  key id: Text,
  details: Details,
  is_mine: Bool,
  terms: Terms,
  job: Job,
  digs: List<Dig>,
  totals: Totals,
}

pub fn Report.new(id: Str, pipe: Pipe, terms: Terms, is_mine: Bool) -> Report {
  var digs = pipe.repairs.map(repair => finished(pipe, repair)) + planned_digs(pipe, terms)
  digs.sort_by(dig => dig.feet.from)
  Report {
    id,
    details: pipe.details,
    is_mine,
    terms,
    job: Job(pipe, terms.gap),
    totals: Totals(digs),
    digs,
  }
}

pub fn Job.new(pipe: Pipe, gap: Gap) -> Job {
  Job { stage: pipe.stage, unfinished: pipe.digs(gap) }
}

pub fn planned_digs(pipe: Pipe, terms: Terms) -> List<Dig> {
  pipe.digs(terms.gap).map(feet => planned(pipe, feet, terms.rate))
}

fn planned(pipe: Pipe, feet: Stretch, rate: Rate) -> Dig {
  lapsed = pipe.lapsed.filter(answer => answer.feet.overlaps(feet))
  Dig {
    ..outline(pipe, feet, pipe.defects_in(feet)),
    private: feet.private_part(pipe.details.county_line).map(part => Offer(pipe, part, rate)),
    lapses: lapsed.map(answer => Lapse { feet: answer.feet, price: answer.price() }),
    to_dig: pipe.feet_to_dig(feet),
  }
}

fn finished(pipe: Pipe, repair: Repair) -> Dig {
  Dig {
    ..outline(pipe, repair.feet, repair.defects),
    private: repair.agreement.map(as_answered),
    finished_at: repair.at,
  }
}

// What a planned dig and a finished one have in common.
fn outline(pipe: Pipe, feet: Stretch, defects: [Defect]) -> Dig {
  Dig {
    id: defects.map(defect => defect.number).min() else panic("every dig has a defect"),
    feet,
    private: none,
    county: feet.county_part(pipe.details.county_line),
    defects: defects.sorted_by(defect => defect.finding.at),
  }
}

pub fn Offer.new(pipe: Pipe, feet: Stretch, rate: Rate) -> Offer {
  answer = pipe.answer_for(feet)
  is_final = pipe.stage is :open
  if answer is some(given) and given.choice is :agreed {
    return Offer { ..as_answered(given), is_final }
  }

  choice: Choice? = if pipe.stage is :closed { :closed } else { answer?.choice }
  Offer { feet, rate, price: price(feet, rate), choice, answered_at: answer?.at, is_final }
}

fn as_answered(answer: Answer) -> Offer {
  Answer { feet, rate, choice, at } = answer
  Offer { feet, rate, price: answer.price(), choice, answered_at: at }
}

fn Totals.new(digs: [Dig]) -> Totals {
  var totals = Totals {}
  for dig in digs {
    totals.county_feet += length_of(dig.county)
    offer = dig.private else continue
    totals.private_feet += offer.feet.length()
    match offer.choice {
      none => totals.undecided += offer.price
      some(:agreed) if dig.finished_at is none => totals.agreed += offer.price
      some(:agreed) => totals.charged += offer.price
      some(:declined | :closed) => {}
    }
  }

  totals
}
