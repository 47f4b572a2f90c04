// A pipe as the page is shown it.
import ../share/defects { Defect }
import ../share/feet { Stretch, length_of }
import ../share/terms { Rate, Terms, Usd, price }
import ./pipe { Choice, Details, Pipe }

// A dig's private feet, with all that the homeowner's answer depends on. `choice` is none until
// there's an answer. `answered_at` tells an answer from the same one that was given earlier.
pub data Offer { feet: Stretch, rate: Rate, price: Usd, choice: Choice?, answered_at: Moment? }

// An agreement that has lapsed, and hasn't been answered again.
pub data Lapse { feet: Stretch, price: Usd }

// `id` is the number of the dig's oldest defect, so it stays the same as the dig grows.
pub data Dig {
  key id: Int,
  feet: Stretch,
  private: Offer?,
  county: Stretch?,
  defects: List<Defect>,
  lapses: List<Lapse> = [],
}

// `undecided` is the price of the offers that have no answer.
pub data Totals { county_feet: Int = 0, private_feet: Int = 0, undecided: Usd = 0, agreed: Usd = 0 }

// The digs are in order, starting from the house.
pub data Report {
  key id: Text,
  details: Details,
  is_mine: Bool,
  terms: Terms,
  digs: List<Dig>,
  totals: Totals,
}

pub fn Report.new(id: Str, pipe: Pipe, terms: Terms, is_mine: Bool) -> Report {
  digs = digs_of(pipe, terms)
  Report { id, details: pipe.details, is_mine, terms, totals: Totals(digs), digs }
}

pub fn digs_of(pipe: Pipe, terms: Terms) -> List<Dig> {
  pipe.digs(terms.gap).map(feet => planned(pipe, feet, terms.rate))
}

fn planned(pipe: Pipe, feet: Stretch, rate: Rate) -> Dig {
  defects = pipe.defects_in(feet)
  lapsed = pipe.lapsed.filter(answer => answer.feet.overlaps(feet))
  Dig {
    id: defects.map(defect => defect.number).min() else panic("a dig begins at a defect"),
    feet,
    private: feet.private_part(pipe.details.county_line).map(part => Offer(pipe, part, rate)),
    county: feet.county_part(pipe.details.county_line),
    defects: defects.sorted_by(defect => defect.finding.at),
    lapses: lapsed.map(answer => Lapse { feet: answer.feet, price: answer.price() }),
  }
}

pub fn Offer.new(pipe: Pipe, feet: Stretch, current_rate: Rate) -> Offer {
  answer = pipe.answer_for(feet)
  rate = if answer is some(given) and given.choice is :agreed { given.rate } else { current_rate }
  Offer { feet, rate, price: price(feet, rate), choice: answer?.choice, answered_at: answer?.at }
}

fn Totals.new(digs: [Dig]) -> Totals {
  var totals = Totals {}
  for dig in digs {
    totals.county_feet += length_of(dig.county)
    offer = dig.private else continue
    totals.private_feet += offer.feet.length()
    if offer.choice is none { totals.undecided += offer.price }
    if offer.choice == :agreed { totals.agreed += offer.price }
  }

  totals
}
