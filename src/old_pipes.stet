// How earlier releases saved a pipe. These types must stay as they are.
part of pipe

pub Pipe is store.Row {
  version = 2

  // These didn't say whose each dig was, so this guesses. earlier_charges.stet corrects that.
  fn upgrade(take old: PipeV1) -> Pipe {
    PipeV1 { details, defects, defects_found, answers, lapsed, stage, repairs } = take old
    owned = repairs.map(repair => Repair {
      feet: repair.feet,
      defects: repair.defects,
      agreement: repair.agreement,
      at: repair.at,
      homeowner: details.owner_email,
    })

    Pipe { details, defects, defects_found, answers, lapsed, stage, repairs: owned }
  }
}

data PipeV1 {
  details: Details,
  defects: List<Defect> = [],
  defects_found: Int = 0,
  answers: List<Answer> = [],
  lapsed: List<Answer> = [],
  stage: Stage = :inspected,
  repairs: List<RepairV1> = [],
} where details.county_line <= details.length

pub PipeV1 is store.Row

data RepairV1 { feet: Stretch, defects: List<Defect>, agreement: Answer?, at: Moment }

// Earlier releases took U+2800 and control characters for part of an address. So saved pipes can
// share an `address_key`, though never this one.
pub fn Details.old_address_key(self) -> Text { @address_key_without(unicode.is_default_ignorable) }
