// The whole numbers that a user gives.

// How many of something the user wants, such as sets, grids or listed beats.
pub type Count = Int where it >= 1, "has to be at least 1"

// A recommended set's place in the report, as in SET 1.
pub type SetNumber = Int where it >= 1, "has to be at least 1"
