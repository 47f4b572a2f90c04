// A made-up pipe, which shows how defects become digs.
import ../../share/defects { Defect, Finding }
import ../../share/digs { Gap }
import ../../share/feet { Stretch }
import ../../src/report { Dig, Offer }
import ./drawing { Drawing }

const county_line = 44

const found: List<Defect> = [
  Defect { number: 1, finding: Finding { at: 9, kind: :roots, severity: :moderate } },
  Defect { number: 2, finding: Finding { at: 15, kind: :crack, severity: :minor } },
  Defect { number: 3, finding: Finding { at: 37, kind: :offset, severity: :moderate } },
  Defect { number: 4, finding: Finding { at: 46, kind: :hole, severity: :severe } },
  Defect { number: 5, finding: Finding { at: 53, kind: :sag, severity: :minor } },
  Defect { number: 6, finding: Finding { at: 67, kind: :corrosion, severity: :minor } },
  Defect { number: 7, finding: Finding { at: 71, kind: :crack, severity: :moderate } },
]

pub view ExamplePipe(gap: Gap, whose: Str) {
  live stretches = digs.group(found.map(defect => defect.finding.at), gap)

  <Drawing length={80} county_line={county_line} digs={@stretches.map(example_dig)} whose={whose}/>
}

// A drawing shows no prices, so any will do.
fn example_dig(feet: Stretch) -> Dig {
  private = feet.private_part(county_line).map(part => {
    Offer { feet: part, rate: 1, price: 0, choice: none, answered_at: none }
  })

  Dig {
    id: feet.from,
    feet,
    private,
    county: feet.county_part(county_line),
    defects: found.filter(defect => feet.has(defect.finding.at)),
  }
}
