// A pipe as the page is shown it.
import email { Email }
import ../share/defects { Defect }
import ../share/digs { Gap }
import ../share/feet { Stretch, length_of }
import ../share/forecast { Forecast }
import ../share/plans { Answer, Choice }
import ../share/terms { Rate, Terms, Usd, dig_price }
import ./pipe { Details, Pipe, Repair, Stage }

// A dig's private feet, with all that the homeowner's answer depends on. `choice` is none until
// there's an answer. `answered_at` tells an answer from the same one that was given earlier.
// `is_final` means that an agreement can't be withdrawn. `repaired_before` is how many of an
// unfinished dig's private feet have been in a finished one.
pub data Offer {
  feet: Stretch,
  rate: Rate,
  price: Usd,
  choice: Choice?,
  answered_at: Moment?,
  is_final: Bool = false,
  repaired_before: Int = 0,
}

// An agreement that has lapsed, and hasn't been answered again.
pub data Lapse { feet: Stretch, price: Usd }

// `id` is the number of the dig's oldest defect, so it stays the same as the dig grows.
// `to_dig` is the part that the crew still have to dig, as things stand.
// `is_inherited` means that it was finished for an earlier homeowner, so any charge is theirs.
// If there is one, `charged_to` is their address, which only the crew are sent.
pub data Dig {
  key id: Int,
  feet: Stretch,
  private: Offer?,
  county: Stretch?,
  defects: List<Defect>,
  lapses: List<Lapse> = [],
  to_dig: Stretch? = none,
  finished_at: Moment? = none,
  is_inherited: Bool = false,
  charged_to: Email? = none,
}

// What the crew go by when they move a job to another stage. `to_dig` has the parts of the
// unfinished digs that are the county's or agreed. `moves` differs once the job has moved, even if
// it has moved back.
pub data Job { stage: Stage, moves: Int, unfinished: List<Stretch>, to_dig: List<Stretch> }

// `undecided` is the price of the offers that have no answer. An `agreed` price moves to `charged`
// when its dig is finished. Each price is the present homeowner's.
pub data Totals {
  county_feet: Int = 0,
  private_feet: Int = 0,
  undecided: Usd = 0,
  agreed: Usd = 0,
  charged: Usd = 0,
}

// The digs are in order, starting from the house.
pub data Report {
  key id: Text,
  details: Details,
  is_mine: Bool,
  terms: Terms,
  job: Job,
  digs: List<Dig>,
  totals: Totals,
  forecast: Forecast,
}

pub fn Report.new(id: Str, pipe: Pipe, terms: Terms, is_mine: Bool) -> Report {
  // Each dig is shown once, whether or not it's finished.
  claim is_permutation(
    result.digs.map(dig => dig.feet),
    pipe.repairs.map(repair => repair.feet) + pipe.digs(terms.gap),
  )

  claim every dig in result.digs {
    if dig.finished_at is none {
      shows_planned(dig, pipe, terms)
    } else {
      any repair in pipe.repairs { shows_finished(dig, repair, pipe.details, is_mine) }
    }
  }

  // A homeowner is never told who had the pipe before.
  claim every dig in result.digs { not is_mine or dig.charged_to is none }

  claim adds_up(result.totals, result.digs)
  claim result.forecast == pipe.forecast(terms.gap)

  // The homeowner is never told that they owe more, or less, than they agreed to for what was dug.
  claim result.totals.charged.units == cents_billed(pipe)

  var digs = finished_digs(pipe, is_mine) + planned_digs(pipe, terms)
  prove digs.sum(cents_owed) == cents_billed(pipe)
  digs.sort_by(dig => dig.feet.from)
  Report {
    id,
    details: if is_mine { pipe.details_for_homeowner() } else { pipe.details },
    is_mine,
    terms,
    job: Job(pipe, terms.gap),
    totals: Totals(digs),
    forecast: pipe.forecast(terms.gap),
    digs,
  }
}

pub fn Job.new(pipe: Pipe, gap: Gap) -> Job {
  unfinished = pipe.digs(gap)
  to_dig = unfinished.filter_map(dig => pipe.feet_to_dig(dig))
  Job { stage: pipe.stage, moves: pipe.moves, unfinished, to_dig }
}

// If the crew's screen passes for up to date, the job hasn't moved, and the feet that they expect
// to dig are the right ones.
pub proof fn same_job_is_same_digging(seen: Pipe, seen_gap: Gap, now: Pipe, gap: Gap) {
  require Job(seen, seen_gap) == Job(now, gap)
  claim seen.moves == now.moves and seen.digs(seen_gap) == now.digs(gap)
  claim every dig in now.digs(gap) { seen.feet_to_dig(dig) == now.feet_to_dig(dig) }
}

pub fn planned_digs(pipe: Pipe, terms: Terms) -> List<Dig> {
  claim result.map(dig => dig.feet) == pipe.digs(terms.gap)
  claim result.sum(cents_owed) == 0
  claim every dig in result { dig.finished_at is none and shows_planned(dig, pipe, terms) }

  pipe.digs(terms.gap).map(feet => planned(pipe, feet, terms))
}

fn planned(pipe: Pipe, feet: Stretch, terms: Terms) -> Dig {
  lapsed = pipe.lapsed.filter(answer => answer.feet.overlaps(feet))
  Dig {
    ..outline(pipe, feet, pipe.defects_in(feet)),
    private: offer_on(pipe, feet, terms),
    lapses: lapsed.map(answer => Lapse { feet: answer.feet, price: answer.price() }),
    to_dig: pipe.feet_to_dig(feet),
  }
}

fn finished_digs(pipe: Pipe, is_mine: Bool) -> List<Dig> {
  claim result.map(dig => dig.feet) == pipe.repairs.map(repair => repair.feet)
  claim result.sum(cents_owed) == cents_billed(pipe)

  pipe.repairs.map(repair => finished(pipe, repair, is_mine))
}

fn finished(pipe: Pipe, repair: Repair, is_mine: Bool) -> Dig {
  is_inherited = repair.homeowner != pipe.details.owner_email
  names_homeowner = is_inherited and repair.agreement is not none and not is_mine
  Dig {
    ..outline(pipe, repair.feet, repair.defects),
    private: repair.agreement.map(as_answered),
    finished_at: repair.at,
    is_inherited,
    charged_to: if names_homeowner { repair.homeowner } else { none },
  }
}

// What a planned dig and a finished one have in common.
fn outline(pipe: Pipe, feet: Stretch, defects: [Defect]) -> Dig {
  Dig {
    id: dig_id(defects),
    feet,
    private: none,
    county: feet.county_part(pipe.details.county_line),
    defects: defects.sorted_by(defect => defect.finding.at),
  }
}

pub fn dig_id(defects: [Defect]) -> Int {
  defects.map(defect => defect.number).min() else panic("every dig has a defect")
}

// Returns none if the dig has no private feet.
pub fn offer_on(pipe: Pipe, dig: Stretch, terms: Terms) -> Offer? {
  claim result?.feet == dig.private_part(pipe.details.county_line)
  claim if result is some(offer) { is_priced_right(offer, dig, pipe, terms) }

  // The county never offers a hole of its own for less than the minimum, and a homeowner never pays
  // for more than their feet in a hole that the county is opening anyway.
  claim if result is some(offer) and offer.choice != :agreed {
    if dig.has(pipe.details.county_line) {
      offer.price.units <= cents(offer.feet, terms.rate)
    } else {
      offer.price >= terms.minimum
    }
  }

  // Nobody is offered repaired feet without being told, and no foot is counted twice.
  claim if result is some(offer) {
    (offer.repaired_before > 0) == pipe.repairs.any(repair => repair.feet.overlaps(offer.feet))
      and offer.repaired_before <= offer.feet.length()
  }

  feet = try dig.private_part(pipe.details.county_line)
  answer = pipe.answer_for(feet)
  (is_final, repaired_before) = (pipe.stage is :open, pipe.repaired_feet_in(feet))
  if answer is some(given) and given.choice is :agreed {
    return Offer { ..as_answered(given), is_final, repaired_before }
  }

  choice: Choice? = if pipe.stage is :closed { :closed } else { answer?.choice }
  Offer {
    feet,
    rate: terms.rate,
    price: dig_price(dig, pipe.details.county_line, terms.rate, terms.minimum),
    choice,
    answered_at: answer?.at,
    is_final,
    repaired_before,
  }
}

fn as_answered(answer: Answer) -> Offer {
  Answer { feet, rate, choice, at, .. } = answer
  Offer { feet, rate, price: answer.price(), choice, answered_at: at }
}

fn Totals.new(digs: [Dig]) -> Totals {
  claim adds_up(result, digs)

  var totals = Totals {}
  for dig in digs {
    totals.county_feet += length_of(dig.county)
    offer = dig.private else continue
    totals.private_feet += offer.feet.length()
    match offer.choice {
      none => totals.undecided += offer.price
      some(:agreed) if dig.finished_at is none => totals.agreed += offer.price
      some(:agreed) => if not dig.is_inherited { totals.charged += offer.price }
      some(:declined | :closed) => {}
    }
  }

  totals
}

// ## The words that the claims above use

spec fn cents(feet: Stretch, rate: Rate) -> Int { rate.units * (feet.to - feet.from) }

spec fn cents_agreed(answer: Answer) -> Int {
  if answer.is_at_minimum { answer.minimum.units } else { cents(answer.feet, answer.rate) }
}

// What the pipe's present homeowner has been charged.
spec fn cents_billed(pipe: Pipe) -> Int {
  pipe.repairs.sum(repair => {
    if repair.homeowner == pipe.details.owner_email { cents_charged(repair) } else { 0 }
  })
}

spec fn cents_charged(repair: Repair) -> Int {
  if repair.agreement is some(answer) and answer.choice is :agreed {
    cents_agreed(answer)
  } else {
    0
  }
}

// The dig is split at the county line, and only the feet before it have a price.
spec fn shows_planned(dig: Dig, pipe: Pipe, terms: Terms) -> Bool {
  dig.county == dig.feet.county_part(pipe.details.county_line)
    and dig.charged_to is none
    and dig.private?.feet == dig.feet.private_part(pipe.details.county_line)
    and if dig.private is some(offer) { is_priced_right(offer, dig.feet, pipe, terms) }
}

// The price is the one that was agreed. If none was, it's the feet times the county's rate, or on a
// dig that has no county foot, the county's minimum if that's more.
spec fn is_priced_right(offer: Offer, dig: Stretch, pipe: Pipe, terms: Terms) -> Bool {
  agreements = pipe.answers.filter(answer => answer.choice is :agreed and answer.feet == offer.feet)
  if offer.choice == :agreed {
    return any answer in agreements {
      answer.rate == offer.rate and offer.price.units == cents_agreed(answer)
    }
  }

  least = if dig.county_part(pipe.details.county_line) is none { terms.minimum.units } else { 0 }
  offer.rate == terms.rate
    and offer.price.units == max(cents(offer.feet, terms.rate), least)
    and if pipe.has_one_answer_each() { agreements.is_empty() }
}

spec fn shows_finished(dig: Dig, repair: Repair, details: Details, is_mine: Bool) -> Bool {
  is_named = dig.is_inherited and dig.private is not none and not is_mine
  dig.feet == repair.feet
    and dig.is_inherited == (repair.homeowner != details.owner_email)
    and (if is_named { dig.charged_to == repair.homeowner } else { dig.charged_to is none })
    and dig.county == dig.feet.county_part(details.county_line)
    and dig.private?.feet == repair.agreement?.feet
    and if (dig.private, repair.agreement) is (some(offer), some(answer)) {
      offer.rate == answer.rate and offer.price.units == cents_agreed(answer)
    }
}

spec fn adds_up(totals: Totals, digs: [Dig]) -> Bool {
  totals.county_feet == digs.sum(dig => Int(length_of(dig.county)))
    and totals.private_feet == digs.sum(dig => Int(length_of(dig.private?.feet)))
    and totals.undecided.units == digs.sum(dig => cents_if(dig, none))
    and totals.agreed.units
      == digs.sum(dig => if dig.finished_at is none { cents_if(dig, :agreed) } else { 0 })
    and totals.charged.units == digs.sum(cents_owed)
}

// A dig's price, if this is its answer.
spec fn cents_if(dig: Dig, choice: Choice?) -> Int {
  if dig.private is some(offer) and offer.choice == choice { offer.price.units } else { 0 }
}

spec fn cents_owed(dig: Dig) -> Int {
  if dig.finished_at is none or dig.is_inherited { 0 } else { cents_if(dig, :agreed) }
}
