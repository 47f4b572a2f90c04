// A pipe as the page is shown it.
import ../share/defects { Defect }
import ../share/feet { Stretch }
import ../share/terms { Rate, Terms, Usd, price }
import ./pipe { Details, Pipe }

// `id` is the number of the dig's oldest defect, so it stays the same as the dig grows. `price` is
// for the private feet.
pub data Dig {
  key id: Int,
  feet: Stretch,
  private: Stretch?,
  county: Stretch?,
  defects: List<Defect>,
  rate: Rate,
  price: Usd,
}

// The digs are in order, starting from the house.
pub data Report { key id: Text, details: Details, is_mine: Bool, terms: Terms, digs: List<Dig> }

pub fn Report.new(id: Str, pipe: Pipe, terms: Terms, is_mine: Bool) -> Report {
  Report { id, details: pipe.details, is_mine, terms, digs: digs_of(pipe, terms) }
}

pub fn digs_of(pipe: Pipe, terms: Terms) -> List<Dig> {
  pipe.digs(terms.gap).map(feet => planned(pipe, feet, terms.rate))
}

fn planned(pipe: Pipe, feet: Stretch, rate: Rate) -> Dig {
  defects = pipe.defects_in(feet)
  private = feet.private_part(pipe.details.county_line)
  Dig {
    id: defects.map(defect => defect.number).min() else panic("a dig begins at a defect"),
    feet,
    private,
    county: feet.county_part(pipe.details.county_line),
    defects: defects.sorted_by(defect => defect.finding.at),
    rate,
    price: private.map(part => price(part, rate)) else 0,
  }
}
