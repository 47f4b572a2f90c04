// Distances along a pipe, in whole feet from the house.

pub const max_length = 1_000

// A point on a pipe, from the house's wall to the main.
pub type Distance = Int where 0 <= it <= max_length, "Enter a whole number of feet, up to 1,000."

pub type Length = Int where 1 <= it <= max_length, "Enter a whole number of feet, from 1 to 1,000."
