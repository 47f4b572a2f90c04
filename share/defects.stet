// What the crew's camera can find, in the words that a homeowner is shown.
import ./feet { Foot }

pub table Kind | label: Str     | meaning: Str {
  roots        | "Roots"        | "Tree roots have grown in, and catch what's flushed."
  crack        | "Crack"        | "The wall is cracked, which lets in groundwater and soil."
  offset       | "Offset joint" | "Two lengths of pipe have slipped out of line."
  sag          | "Sag"          | "The pipe has sunk, so water stands in it."
  corrosion    | "Corrosion"    | "The wall is wearing thin."
  hole         | "Hole"         | "Part of the wall is missing, so sewage can leak out."
  collapse     | "Collapse"     | "The pipe has caved in, and can back up into the house."
}

pub table Severity | label: Str {
  minor            | "Minor"
  moderate         | "Moderate"
  severe           | "Severe"
}

pub const max_defects = 200  // unrepaired, on one pipe

pub type Note = Text where it.char_count() <= 300, "Keep the note to 300 characters."

pub data Finding { at: Foot, kind: Kind, severity: Severity, note: Note = "" }

// A pipe's defects are numbered as they're found, and no number is used twice.
pub data Defect { key number: Int, finding: Finding }

pub fn Finding.label(self) -> Text { "{@kind.label} at {@at} ft" }
