// Finds the smallest cell in which several screens all repeat.
//
// Read a step (x, y) as the complex number x + yi. A screen's dots are then the multiples of its
// step by whole complex numbers, so the dots that screens share are the multiples of their steps'
// least common multiple. With a few inks that outgrows 64 bits.

import big { Integer }
import ./screens { Screen }
import ./shifts { Shift }

pub data Point { x: Integer, y: Integer }

// A square that has one corner at (0, 0) and the next at `side`. It may be tilted.
pub data Cell { side: Point } where not side.is_zero()

// Whether copies of this cell make up `screen`. See `cell_has_no_seam`.
pub spec fn Cell.tiles(self, screen: Screen) -> Bool { @side.is_dot_of(screen) }

spec fn Point.is_dot_of(self, screen: Screen) -> Bool { screen.has_dot_at(@x.value(), @y.value()) }

// Whether this shift takes each screen of `set` from one of its dots to another.
spec fn is_shared_dot(set: [Screen], shift: Shift) -> Bool {
  every screen in set { screen.has_dot_at(shift.x, shift.y) }
}

// Returns the smallest cell that tiles every screen of `set`. Its side points right, or up and
// right.
pub fn common_cell(set: [Screen]) -> Cell {
  claim every screen in set { result.tiles(screen) }

  // The screens share no dot but the corners of this cell's copies, so no cell is smaller.
  claim every shift: Shift {
    if is_shared_dot(set, shift) { result.side.value().divides(shift) }
  }

  var side = Point(1, 0)
  for at, screen in set {
    invariant every earlier in set[..at] { side.is_dot_of(earlier) }
    invariant every shift: Shift {
      if is_shared_dot(set[..at], shift) { side.value().divides(shift) }
    }

    factor = smallest_factor(side, screen)
    prove every shift: Shift {
      if is_shared_dot(set[..at + 1], shift) { side.value().times(factor.value()).divides(shift) }
    } by {
      shifts.quotient_restores(side.value(), shift)

      // The shift is the side times a multiple of the factor, so their product divides it.
      shifts.product_divides(side.value(), factor.value(), shift)
    }

    side = side.times(factor)
  }

  turn = side.turn_to_first_quadrant()
  prove every shift: Shift {
    if side.value().divides(shift) { side.value().times(turn.value()).divides(shift) }
  } by {
    shifts.product_divides(side.value(), turn.value(), shift)
  }

  Cell { side: side.times(turn) }
}

// Whether each ink's pixels are the same after this shift.
spec fn overlap_repeats_at(set: [Screen], shift: Shift) -> Bool {
  every screen in set { screen.repeats_at(shift) }
}

proof fn repeat_is_shared_dot(set: [Screen], shift: Shift) {
  require overlap_repeats_at(set, shift)
  claim is_shared_dot(set, shift)

  prove every screen in set { screen.has_dot_at(shift.x, shift.y) } by {
    screens.repeats_only_at_dots(screen, shift)
  }
}

// The harm, in pixels: the overlap never repeats sooner than the common cell says.
pub proof fn no_cell_is_smaller(set: [Screen], side: Shift) {
  require overlap_repeats_at(set, side), not side.is_zero()
  claim common_cell(set).side.value().norm() <= side.norm()

  repeat_is_shared_dot(set, side)
  shifts.multiple_is_no_shorter(common_cell(set).side.value(), side)
}

// Returns the width of the smallest upright square that repeats wherever this cell does.
pub fn Cell.upright_width(self) -> Integer {
  claim every screen: Screen {
    if @tiles(screen) { screen.has_dot_at(result.value(), 0) }
  }

  claim result.value() > 0
  claim every side: Shift {
    if side.x > 0 and side.y == 0 and @side.value().divides(side) { result.value() <= side.x }
  }

  divisor = @side.common_divisor()
  factor = @side.mirrored().shrunk(divisor)
  proof shifts.mirror_makes_upright(@side.value(), divisor.value(), factor.value())
  @side.times(factor).x
}

// The harm, in pixels: the overlap never repeats in a narrower upright square than the common tile.
pub proof fn no_tile_is_smaller(set: [Screen], side: Shift) {
  require overlap_repeats_at(set, side), side.x > 0, side.y == 0
  claim common_cell(set).upright_width().value() <= side.x

  repeat_is_shared_dot(set, side)
}

// Returns the length of the cell's side, in pixels.
pub fn Cell.width(self) -> F64 { (@side.norm().to_float() else F64.infinity()).sqrt() }

// Returns the smallest number that takes `side` to a dot of `screen`, by Euclid's extended
// algorithm.
fn smallest_factor(side: Point, screen: Screen) -> Point {
  claim screen.has_dot_at(product_x(side, result), product_y(side, result))
  claim not result.value().is_zero()
  claim every factor: Shift {
    if step_of(screen).divides(side.value().times(factor)) { result.value().divides(factor) }
  }

  var earlier = Row { factor: Point(0, 0), remainder: Point(screen.x, screen.y) }
  var latest = Row { factor: Point(1, 0), remainder: side }
  while not latest.remainder.is_zero() {
    // Once the remainder is zero, this says that the factor lands on a dot.
    invariant earlier.holds(side, screen) and latest.holds(side, screen)

    // And this, that no smaller factor does.
    invariant span_step(earlier, latest, screen)

    quotient = earlier.remainder.nearest_quotient(latest.remainder)
    next = Row {
      factor: earlier.factor.minus(latest.factor.times(quotient)),
      remainder: earlier.remainder.minus(latest.remainder.times(quotient)),
    }

    proof rows_combine(earlier, latest, next, quotient, side, screen)
    proof next_row_spans(earlier, latest, next, quotient.value(), screen)
    earlier = replace(edit latest, next)
  }

  prove every factor: Shift {
    if step_of(screen).divides(side.value().times(factor)) { latest.factor.value().divides(factor) }
  } by {
    last_factor_divides(earlier, latest, side, screen, factor)
  }

  latest.factor
}

// One row of Euclid's algorithm: the side times `factor` is `remainder` away from a dot.
data Row { factor: Point, remainder: Point }

spec fn Row.dot_x(self, side: Point) -> Int { product_x(side, @factor) - @remainder.x.value() }
spec fn Row.dot_y(self, side: Point) -> Int { product_y(side, @factor) - @remainder.y.value() }

spec fn Row.holds(self, side: Point, screen: Screen) -> Bool {
  screen.has_dot_at(@dot_x(side), @dot_y(side))
}

// Whether the determinant of two rows is the screen's step, or its opposite.
spec fn span_step(a: Row, b: Row, screen: Screen) -> Bool {
  determinant(a, b) == step_of(screen) or determinant(b, a) == step_of(screen)
}

spec fn determinant(a: Row, b: Row) -> Shift {
  b.factor.value().times(a.remainder.value()).minus(a.factor.value().times(b.remainder.value()))
}

spec fn step_of(screen: Screen) -> Shift { Shift { x: screen.x, y: screen.y } }
spec fn Point.value(self) -> Shift { Shift { x: @x.value(), y: @y.value() } }

fn Point.new(x: Int, y: Int) -> Point { Point { x: Integer.from_int(x), y: Integer.from_int(y) } }
fn Point.is_zero(self) -> Bool { @x.is_zero() and @y.is_zero() }
fn Point.norm(self) -> Integer { @x.mul(@x).add(@y.mul(@y)) }
fn Point.mirrored(self) -> Point { Point { x: @x, y: @y.neg() } }
fn Point.minus(self, other: Point) -> Point { Point { x: @x.sub(other.x), y: @y.sub(other.y) } }

spec fn product_x(a: Point, b: Point) -> Int {
  a.x.value() * b.x.value() - a.y.value() * b.y.value()
}

spec fn product_y(a: Point, b: Point) -> Int {
  a.x.value() * b.y.value() + a.y.value() * b.x.value()
}

fn Point.times(self, other: Point) -> Point {
  claim result.x.value() == product_x(self, other) and result.y.value() == product_y(self, other)
  claim every screen: Screen {
    if @is_dot_of(screen) { result.is_dot_of(screen) }
  }

  Point { x: @x.mul(other.x).sub(@y.mul(other.y)), y: @x.mul(other.y).add(@y.mul(other.x)) }
}

// Returns the greatest common divisor of x and y. `big` has a gcd too, but it isn't proved.
fn Point.common_divisor(self) -> Integer {
  claim if not @value().is_zero() { @value().has_gcd(result.value()) }

  var earlier = @x.abs(), latest = @y.abs()

  // These say how to make each of the two from x and y, and how to make x and y from the two.
  spec var to_earlier = Shift { x: if @x.value() < 0 { -1 } else { 1 }, y: 0 }
  spec var to_latest = Shift { x: 0, y: if @y.value() < 0 { -1 } else { 1 } }
  spec var to_x = to_earlier
  spec var to_y = to_latest
  while earlier.div_rem_floor(latest) is some(division) {
    invariant earlier.value() >= 0 and latest.value() >= 0
    invariant earlier.value() == @value().dot(to_earlier)
    invariant latest.value() == @value().dot(to_latest)
    invariant @x.value() == to_x.x * earlier.value() + to_x.y * latest.value()
    invariant @y.value() == to_y.x * earlier.value() + to_y.y * latest.value()

    spec quotient = division.quotient.value()
    spec to_next = to_earlier.minus(to_latest.times(Shift { x: quotient, y: 0 }))
    spec to_earlier = to_latest
    spec to_latest = to_next
    spec to_x = Shift { x: to_x.x * quotient + to_x.y, y: to_x.x }
    spec to_y = Shift { x: to_y.x * quotient + to_y.y, y: to_y.x }
    earlier = replace(edit latest, division.remainder)
  }

  earlier
}

// Divides by a real number, and rounds to the nearest point.
fn Point.shrunk(self, divisor: Integer) -> Point {
  claim if divisor.value() > 0 and @x.value().floor_mod(divisor.value()) == 0 {
    result.x.value() * divisor.value() == @x.value()
  }

  claim if divisor.value() > 0 and @y.value().floor_mod(divisor.value()) == 0 {
    result.y.value() * divisor.value() == @y.value()
  }

  Point {
    x: @x.div_rounded(divisor, :half_even) else panic("the divisor isn't zero"),
    y: @y.div_rounded(divisor, :half_even) else panic("the divisor isn't zero"),
  }
}

fn Point.nearest_quotient(self, divisor: Point) -> Point {
  @times(divisor.mirrored()).shrunk(divisor.norm())
}

fn Point.turn_to_first_quadrant(self) -> Point {
  claim result.value().norm() == 1

  match (@x.sign(), @y.sign()) {
    (1, 0) | (1, 1) => Point(1, 0)
    (0, 1) | (-1, 1) => Point(0, -1)
    (-1, 0) | (-1, -1) => Point(-1, 0)
    else => Point(0, 1)
  }
}

proof fn rows_combine(a: Row, b: Row, next: Row, quotient: Point, side: Point, screen: Screen) {
  require a.holds(side, screen), b.holds(side, screen)
  require next.factor.x.value() == a.factor.x.value() - product_x(b.factor, quotient)
  require next.factor.y.value() == a.factor.y.value() - product_y(b.factor, quotient)
  require next.remainder.x.value() == a.remainder.x.value() - product_x(b.remainder, quotient)
  require next.remainder.y.value() == a.remainder.y.value() - product_y(b.remainder, quotient)
  claim next.holds(side, screen)

  x = b.dot_x(side) * quotient.x.value() - b.dot_y(side) * quotient.y.value()
  y = b.dot_x(side) * quotient.y.value() + b.dot_y(side) * quotient.x.value()
  prove next.dot_x(side) == a.dot_x(side) - x
  prove next.dot_y(side) == a.dot_y(side) - y
}

proof fn next_row_spans(a: Row, b: Row, next: Row, quotient: Shift, screen: Screen) {
  require span_step(a, b, screen)
  require next.factor.value() == a.factor.value().minus(b.factor.value().times(quotient))
  require next.remainder.value() == a.remainder.value().minus(b.remainder.value().times(quotient))
  claim span_step(b, next, screen)

  prove determinant(b, next) == determinant(b, a)
}

// The step is the last factor times the last remainder that isn't zero. If the side times `factor`
// is a multiple of the step, so is that remainder times `factor`, and the remainder cancels.
proof fn last_factor_divides(a: Row, last: Row, side: Point, screen: Screen, factor: Shift) {
  require a.holds(side, screen), span_step(a, last, screen), last.remainder.value().is_zero()
  require step_of(screen).divides(side.value().times(factor))
  claim last.factor.value().divides(factor)

  step = step_of(screen)
  remainder = a.remainder.value()
  shifts.divides_remainder(step, side.value(), a.factor.value(), remainder, factor)
  shifts.sign_is_ignored(step, last.factor.value().times(remainder), factor.times(remainder))
  shifts.factor_cancels(last.factor.value(), factor, remainder)
}
