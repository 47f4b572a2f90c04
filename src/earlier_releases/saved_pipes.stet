// How earlier releases saved a pipe. `PipeV1` and `RepairV1` are the first release's (46b87f0), and
// must stay as they are. Each field that has been added since has a default.
part of pipe

pub Pipe is store.Row {
  version = 2

  // That didn't say whose each dig was, so this guesses. who_agreed.stet corrects the guess.
  fn upgrade(take old: PipeV1) -> Pipe {
    PipeV1 { details, defects, defects_found, answers, lapsed, stage, repairs } = take old
    owned = repairs.map(repair => Repair {
      feet: repair.feet,
      defects: repair.defects,
      agreement: repair.agreement,
      at: repair.at,
      homeowner: details.owner_email,
    })

    Pipe { details, defects, defects_found, answers, lapsed, stage, repairs: owned }
  }
}

data PipeV1 {
  details: Details,
  defects: List<Defect> = [],
  defects_found: Int = 0,
  answers: List<Answer> = [],
  lapsed: List<Answer> = [],
  stage: Stage = :inspected,
  repairs: List<RepairV1> = [],
} where details.county_line <= details.length

pub PipeV1 is store.Row

data RepairV1 { feet: Stretch, defects: List<Defect>, agreement: Answer?, at: Moment }

// The key that the releases from 94de629 through 30b8721 went by. They took U+2800 and control
// characters for part of an address, so their pipes can share an `address_key`, though never this.
pub fn Details.old_address_key(self) -> Text { @address_key_without(unicode.is_default_ignorable) }
