// Distances along a pipe, in whole feet from the house.

pub const max_length = 1_000

// A point on a pipe, from the house's wall to the main.
pub type Distance = Int where 0 <= it <= max_length, "Enter a whole number of feet, up to 1,000."

pub type Length = Int where 1 <= it <= max_length, "Enter a whole number of feet, from 1 to 1,000."

// One foot of pipe, named by the distance at which it begins.
pub type Foot = Int where 0 <= it < max_length, "Enter a whole number of feet, under 1,000."

// The pipe between two points.
pub data Stretch { from: Distance, to: Distance } where from < to

pub fn Stretch.length(self) -> Length { @to - @from }
pub fn Stretch.has(self, foot: Int) -> Bool { @from <= foot < @to }
pub fn Stretch.overlaps(self, other: Stretch) -> Bool { @from < other.to and other.from < @to }
pub fn Stretch.covers(self, other: Stretch) -> Bool { @from <= other.from and other.to <= @to }
pub fn Stretch.label(self) -> Text { "{@from}–{@to} ft" }

pub fn length_of(stretch: Stretch?) -> Distance { stretch?.length() else 0 }

// The feet before the county line, if there are any.
pub fn Stretch.private_part(self, county_line: Distance) -> Stretch? {
  if @from >= county_line { return none }
  Stretch { from: @from, to: min(@to, county_line) }
}

// The feet from the county line on, if there are any.
pub fn Stretch.county_part(self, county_line: Distance) -> Stretch? {
  if @to <= county_line { return none }
  Stretch { from: max(@from, county_line), to: @to }
}

pub proof fn every_dug_foot_has_one_party(dig: Stretch, county_line: Distance, foot: Int) {
  spec private = dig.private_part(county_line)
  spec county = dig.county_part(county_line)
  spec is_private = private is some(part) and part.from <= foot < part.to
  spec is_county = county is some(part) and part.from <= foot < part.to

  claim is_private == (dig.from <= foot < dig.to and foot < county_line)
  claim is_county == (dig.from <= foot < dig.to and foot >= county_line)

  // No foot is paid for twice, and none is left for nobody to pay.
  claim length_of(private) + length_of(county) == dig.to - dig.from
}
