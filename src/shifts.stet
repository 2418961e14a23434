// The arithmetic behind the proofs about cells. Nothing here is built into the program.

// A move of x pixels right and y up, of any size. It multiplies as the complex number x + yi does.
pub spec data Shift { x: Int, y: Int }

pub spec fn Shift.is_zero(self) -> Bool { @x == 0 and @y == 0 }

// The square of the shift's length.
pub spec fn Shift.norm(self) -> Int {
  claim result >= 0 and (result == 0) == @is_zero()

  @x * @x + @y * @y
}

pub spec fn Shift.minus(self, other: Shift) -> Shift { Shift { x: @x - other.x, y: @y - other.y } }

pub spec fn Shift.times(self, other: Shift) -> Shift {
  Shift { x: @x * other.x - @y * other.y, y: @x * other.y + @y * other.x }
}

pub spec fn Shift.dot(self, other: Shift) -> Int { @x * other.x + @y * other.y }

// A common divisor of x and y is the greatest if some multiples of them add up to it.
pub spec fn Shift.has_gcd(self, divisor: Int) -> Bool {
  divisor > 0
    and @x.floor_mod(divisor) == 0
    and @y.floor_mod(divisor) == 0
    and any multiples: Shift { @dot(multiples) == divisor }
}

// Whether `other` is a whole number of these shifts, and a whole number at right angles to them.
pub spec fn Shift.divides(self, other: Shift) -> Bool {
  not @is_zero()
    and (other.x * @x + other.y * @y).floor_mod(@norm()) == 0
    and (other.y * @x - other.x * @y).floor_mod(@norm()) == 0
}

// Those two whole numbers, if `divisor` divides this shift.
pub spec fn Shift.over(self, divisor: Shift) -> Shift {
  if divisor.is_zero() { return divisor }

  Shift {
    x: (@x * divisor.x + @y * divisor.y).floor_div(divisor.norm()),
    y: (@y * divisor.x - @x * divisor.y).floor_div(divisor.norm()),
  }
}

pub proof fn factor_divides(factor: Shift, other: Shift) {
  require not factor.is_zero()
  claim factor.divides(factor.times(other))
}

pub proof fn quotient_restores(divisor: Shift, multiple: Shift) {
  require divisor.divides(multiple)
  claim divisor.times(multiple.over(divisor)) == multiple
}

pub proof fn norms_multiply(a: Shift, b: Shift) {
  claim a.times(b).norm() == a.norm() * b.norm()
  claim a.times(b).is_zero() == (a.is_zero() or b.is_zero())
}

pub proof fn factor_cancels(a: Shift, b: Shift, factor: Shift) {
  require a.times(factor).divides(b.times(factor))
  claim a.divides(b)

  quotient = b.times(factor).over(a.times(factor))
  quotient_restores(a.times(factor), b.times(factor))
  norms_multiply(b.minus(a.times(quotient)), factor)
  prove b.minus(a.times(quotient)).times(factor).is_zero()
}

pub proof fn sign_is_ignored(a: Shift, b: Shift, multiple: Shift) {
  require a.divides(multiple), b == a or (b.x == -a.x and b.y == -a.y)
  claim b.divides(multiple)
}

// If `side` times `factor` is `remainder` away from a multiple, then whatever takes `side` to a
// multiple takes `remainder` to one too.
pub proof fn divides_remainder(
  step: Shift,
  side: Shift,
  factor: Shift,
  remainder: Shift,
  other: Shift,
) {
  require step.divides(side.times(factor).minus(remainder)), step.divides(side.times(other))
  claim step.divides(other.times(remainder))
}

pub proof fn multiple_is_no_shorter(divisor: Shift, multiple: Shift) {
  require divisor.divides(multiple), not multiple.is_zero()
  claim divisor.norm() <= multiple.norm()

  quotient_restores(divisor, multiple)
  norms_multiply(divisor, multiple.over(divisor))
}

pub proof fn product_divides(a: Shift, b: Shift, multiple: Shift) {
  require a.divides(multiple), b.divides(multiple.over(a))
  claim a.times(b).divides(multiple)

  norms_multiply(a, b)
}

// A side times its mirror image is level. With their common divisor taken out of that mirror image,
// it's the shortest level multiple.
pub proof fn mirror_makes_upright(side: Shift, divisor: Int, factor: Shift) {
  require side.has_gcd(divisor), factor.x * divisor == side.x, factor.y * divisor == -side.y
  claim side.times(factor).x > 0 and side.times(factor).y == 0
  claim every level: Shift {
    if level.x > 0 and level.y == 0 and side.divides(level) { side.times(factor).x <= level.x }
  }

  width = side.times(factor).x
  prove every multiples: Shift {
    every level: Shift {
      if side.dot(multiples) == divisor and level.x > 0 and level.y == 0 and side.divides(level) {
        width <= level.x
      }
    }
  } by {
    level_multiple_is_no_shorter(side, multiples, width, level)
  }
}

proof fn level_multiple_is_no_shorter(side: Shift, multiples: Shift, width: Int, level: Shift) {
  require side.dot(multiples) > 0, width * side.dot(multiples) == side.norm()
  require level.x > 0, level.y == 0, side.divides(level)
  claim width <= level.x

  quotient = level.over(side)
  count = quotient.x * multiples.x - quotient.y * multiples.y

  // Both sides are `count` times the side's norm.
  prove level.x * side.dot(multiples) == count * width * side.dot(multiples)

  // So every level multiple is a whole number of widths.
  prove level.x == count * width
}
