// The units that lengths are given in, and the exact fractions that keep them from being rounded.

import big { Integer }
import decimal

pub type Dpi = Int where it >= 1, "has to be at least 1"
pub type Millimeters = Decimal(3)

pub const mm_per_inch = 25.4
pub const micrometers_per_inch = 25_400

// Exactly `count / per`.
pub data Ratio { count: Integer, per: Integer } where count.sign() > 0, per.sign() > 0

// `number` has to be a float above 0, which also keeps its power of ten to a modest size.
pub fn exact_value(number: Str) -> Ratio {
  written = decimal.split(number) else panic("a float is a decimal number")
  digits = Integer.parse_decimal(written.digits(), number.size) else panic("these are digits")
  ten = Integer.from_int(10)
  Ratio {
    count: digits.mul(ten.pow(max(written.scale(), 0))),
    per: ten.pow(max(-written.scale(), 0)),
  }
}

pub fn Ratio.times(self, factor: Int, per: Int = 1) -> Ratio {
  Ratio { count: @count.mul_int(factor), per: @per.mul_int(per) }
}

pub fn Ratio.inverse(self) -> Ratio { Ratio { count: @per, per: @count } }

// The result is negative if this is less than `whole`, and positive if it's more.
pub fn Ratio.compare(self, whole: Int) -> Int { @count.compare(@per.mul_int(whole)) }
