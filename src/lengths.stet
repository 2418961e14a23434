// The units that lengths are given in.

pub type Dpi = Int where it >= 1, "has to be at least 1"
pub type Millimeters = Decimal(3)

pub const mm_per_inch = 25.4
pub const micrometers_per_inch = 25_400
