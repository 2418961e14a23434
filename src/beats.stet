// Tests a set of screens for beats. Every decision here is made in exact fractions, and floats are
// only for showing a beat.

import big { Integer }
import ./lengths { Dpi, Millimeters, micrometers_per_inch }
import ./screens { Screen }
import ./shifts { Shift }
import ./sums { Order, Weight }

// The user's test: no sum up to `order` may have bands more than `limit` apart when it's printed.
pub data Test { dpi: Dpi, limit: Millimeters, order: Order } where limit > 0

pub fn Test.limit_in_pixels(self) -> F64 {
  F64(@limit.units) * F64(@dpi) / F64(micrometers_per_inch)
}

// A frequency of (x / per, y / per) cycles for each pixel.
data Frequency { x: Integer, y: Integer, per: Integer }
spec data Fraction { x: Int, y: Int, per: Int }

// A screen with the step (x, y) has the frequencies (x, y) / area and (-y, x) / area.
spec fn true_frequency(set: [Screen], weights: [Weight], ink_count: Int) -> Fraction {
  claim result.per > 0

  if not (1 <= ink_count <= min(set.size, weights.size)) { return Fraction { x: 0, y: 0, per: 1 } }

  others = true_frequency(set, weights, ink_count - 1)
  screen = set[ink_count - 1]
  weight = weights[ink_count - 1]
  if weight.along == 0 and weight.across == 0 { return others }

  Fraction {
    x: others.x * screen.area() + others.per * (weight.along * screen.x - weight.across * screen.y),
    y: others.y * screen.area() + others.per * (weight.along * screen.y + weight.across * screen.x),
    per: others.per * screen.area(),
  }
}

// A printer only has whole pixels, where a whole cycle more or less for each pixel makes no
// difference. So a sum prints as all of these waves at once, and the slowest is the one that shows.
spec fn Fraction.alias(self, cycles: Shift) -> Fraction {
  Fraction { x: @x - cycles.x * @per, y: @y - cycles.y * @per, per: @per }
}

// Whether the sum's wave is the same at every pixel.
pub spec fn cancels(set: [Screen], weights: [Weight]) -> Bool {
  sum = true_frequency(set, weights, set.size)
  sum.x.floor_mod(sum.per) == 0 and sum.y.floor_mod(sum.per) == 0
}

pub spec fn is_too_coarse(set: [Screen], weights: [Weight], test: Test) -> Bool {
  sum = true_frequency(set, weights, set.size)
  not cancels(set, weights) and any cycles: Shift { is_past_limit(sum.alias(cycles), test) }
}

// A beat's bands are per / √(x² + y²) pixels apart, and a pixel is 25,400 / dpi micrometers wide.
spec fn is_past_limit(sum: Fraction, test: Test) -> Bool {
  square(sum.per * 25_400) > square(test.limit.units * test.dpi) * sum.norm()
}

// Whether the sum's bands are at most `micrometers / per` apart.
pub spec fn has_bands_within(
  set: [Screen],
  weights: [Weight],
  dpi: Dpi,
  micrometers: Int,
  per: Int,
) -> Bool {
  sum = true_frequency(set, weights, set.size)
  every cycles: Shift {
    square(sum.per * 25_400 * per) <= square(micrometers * dpi) * sum.alias(cycles).norm()
  }
}

pub proof fn bands_within_limit_pass(
  set: [Screen],
  weights: [Weight],
  test: Test,
  micrometers: Int,
  per: Int,
) {
  require 0 < micrometers <= test.limit.units * per
  require has_bands_within(set, weights, test.dpi, micrometers, per)
  claim not is_too_coarse(set, weights, test)

  sum = true_frequency(set, weights, set.size)
  prove every cycles: Shift { not is_past_limit(sum.alias(cycles), test) } by {
    longer_length_still_holds(
      sum.per * 25_400,
      sum.alias(cycles).norm(),
      micrometers * test.dpi,
      per,
      test.limit.units * test.dpi,
    )
  }
}

proof fn longer_length_still_holds(period: Int, norm: Int, length: Int, per: Int, longer: Int) {
  require per > 0,
    norm >= 0,
    0 < length <= longer * per,
    square(period * per) <= square(length) * norm
  claim square(period) <= square(longer) * norm

  prove square(period) * square(per) <= square(longer) * norm * square(per)
}

spec fn Fraction.norm(self) -> Int { square(@x) + square(@y) }
spec fn square(n: Int) -> Int { n * n }

// A set that has passed the test. Only `approve` makes one.
pub type Approved { pub readonly set: List<Screen>, pub readonly test: Test }
  claim has_no_coarse_beat(@set, @test)

pub spec fn has_no_coarse_beat(set: [Screen], test: Test) -> Bool {
  every weights: List<Weight> {
    if sums.is_tested(weights, set.size, test.order) { not is_too_coarse(set, weights, test) }
  }
}

pub fn approve(set: [Screen], test: Test) -> Approved? {
  claim (result is not none) == has_no_coarse_beat(set, test)
  claim if result is some(approved) { approved.set == set and approved.test == test }

  tested = sums.tested(set.size, test.order)
  for at, weights in tested {
    invariant every passed in tested[..at] { not is_too_coarse(set, passed, test) }

    if beat_of(set, weights, test) is some(beat) and beat.is_too_coarse { return none }
  }

  Approved { set, test }
}

// The harm, as a printer would put it: two different screens with the steps a and b make bands
// |a| |b| / |a - b| pixels apart, and a pair that passes never has those further apart than the limit.
// No limit below one pixel can be judged that way, since a printer has no finer bands.
pub proof fn passing_pair_has_fine_bands(a: Screen, b: Screen, test: Test) {
  require a != b, has_no_coarse_beat([a, b], test), test.limit.units * test.dpi >= 25_400
  claim a.area() * b.area() * square(25_400)
    <= square(test.limit.units * test.dpi) * (square(a.x - b.x) + square(a.y - b.y))

  difference: List<Weight> = [Weight { along: 1, across: 0 }, Weight { along: -1, across: 0 }]
  sum = true_frequency([a, b], difference, 2)
  gap = square(a.x - b.x) + square(a.y - b.y)
  prove square(sum.x) + square(sum.y) == sum.per * gap
  prove gap > 0
  prove sum.alias(Shift { x: 0, y: 0 }) == sum
  if cancels([a, b], difference) { prove square(sum.x) + square(sum.y) >= square(sum.per) }
  prove not is_past_limit(sum, test)
  scaling_keeps_order(sum.per * square(25_400), square(test.limit.units * test.dpi) * gap, sum.per)
}

// A sum that doesn't cancel exactly, and so makes bands, however fine or faint.
pub type Beat {
  pub readonly weights: List<Weight>,
  pub readonly is_too_coarse: Bool,
  frequency: Frequency,
}

// Returns the distance from one band to the next, in pixels.
pub fn Beat.period(self) -> F64 {
  (x, y) = @frequency.to_floats()
  1.0 / x.hypot(y)
}

// Returns the direction in which the bands run, from 0 up to 180 degrees.
pub fn Beat.band_angle(self) -> F64 {
  (x, y) = @frequency.to_floats()
  (y.atan2(x).to_degrees() + 270.0) % 180.0
}

// Returns none if the frequencies cancel exactly.
fn beat_of(set: [Screen], weights: [Weight], test: Test) -> Beat? {
  require weights.size == set.size
  claim (result is none) == cancels(set, weights)
  claim if result is some(beat) {
    beat.weights == weights and beat.is_too_coarse == is_too_coarse(set, weights, test)
  }

  frequency = frequency_of(set, weights).slowest_alias()
  if frequency.x.is_zero() and frequency.y.is_zero() { return none }

  Beat { weights, is_too_coarse: frequency.is_slower_than_limit(test), frequency }
}

fn Frequency.slowest_alias(self) -> Frequency {
  proved require @per.value() > 0
  claim any cycles: Shift { result.value() == @value().alias(cycles) }
  claim every cycles: Shift { result.value().norm() <= @value().alias(cycles).norm() }
  claim (result.x.value() == 0) == (@x.value().floor_mod(@per.value()) == 0)
  claim (result.y.value() == 0) == (@y.value().floor_mod(@per.value()) == 0)

  whole_x = @x.div_rounded(@per, :half_even) else panic("`per` isn't zero")
  whole_y = @y.div_rounded(@per, :half_even) else panic("`per` isn't zero")
  slowest = Frequency { x: @x.sub(whole_x.mul(@per)), y: @y.sub(whole_y.mul(@per)), per: @per }

  prove slowest.value() == @value().alias(Shift { x: whole_x.value(), y: whole_y.value() })
  prove every cycles: Shift { slowest.value().norm() <= @value().alias(cycles).norm() } by {
    rounding_leaves_least(slowest.x.value(), @per.value(), whole_x.value() - cycles.x)
    rounding_leaves_least(slowest.y.value(), @per.value(), whole_y.value() - cycles.y)
  }

  slowest
}

proof fn rounding_leaves_least(rest: Int, per: Int, whole: Int) {
  require -per <= 2 * rest <= per
  claim square(rest) <= square(rest + whole * per)
}

fn Frequency.is_slower_than_limit(self, test: Test) -> Bool {
  claim result == is_past_limit(@value(), test)

  period = @per.mul_int(micrometers_per_inch)
  limit = Integer.from_int(test.limit.units).mul_int(test.dpi)
  squared(period).compare(squared(limit).mul(squared(@x).add(squared(@y)))) > 0
}

fn squared(n: Integer) -> Integer {
  claim result.value() == square(n.value())

  n.mul(n)
}

fn frequency_of(set: [Screen], weights: [Weight]) -> Frequency {
  require weights.size == set.size
  claim result.value() == true_frequency(set, weights, set.size)

  var sum = Frequency { x: Integer.from_int(0), y: Integer.from_int(0), per: Integer.from_int(1) }
  for ink, screen in set {
    invariant sum.value() == true_frequency(set, weights, ink)

    Weight { along, across } = weights[ink]
    if along == 0 and across == 0 { continue }

    area = screen.area()
    sum = Frequency {
      x: sum.x.mul_int(area).add(sum.per.mul_int(along * screen.x - across * screen.y)),
      y: sum.y.mul_int(area).add(sum.per.mul_int(along * screen.y + across * screen.x)),
      per: sum.per.mul_int(area),
    }
  }

  sum
}

spec fn Frequency.value(self) -> Fraction {
  Fraction { x: @x.value(), y: @y.value(), per: @per.value() }
}

fn Frequency.to_floats(self) -> (F64, F64) {
  x = @x.divide_to_float(@per) else panic("a beat is at most half a cycle for each pixel")
  y = @y.divide_to_float(@per) else panic("a beat is at most half a cycle for each pixel")
  (x, y)
}

// All that the tested sums do in one set. Each is here in one of its four turns.
pub data Survey {
  exact: List<List<Weight>>,  // The lowest order comes first.
  near: List<Beat>,           // The slowest comes first.
}

pub fn survey(set: [Screen], test: Test) -> Survey {
  claim every weights in result.exact { cancels(set, weights) }
  claim every beat in result.near {
    not cancels(set, beat.weights) and beat.is_too_coarse == is_too_coarse(set, beat.weights, test)
  }

  claim every weights: List<Weight> {
    if sums.is_tested(weights, set.size, test.order) and sums.is_first_turn(weights) {
      result.exact.has(weights) or any beat in result.near { beat.weights == weights }
    }
  }

  var exact = List<List<Weight>>(), near = List<Beat>()
  listed = sums.tested(set.size, test.order).filter(weights => sums.is_first_turn(weights))
  for at, weights in listed {
    invariant every sum in listed[..at] {
      exact.has(sum) or any beat in near { beat.weights == sum }
    }

    if beat_of(set, weights, test) is some(beat) { near.push(beat) } else { exact.push(weights) }
  }

  exact.sort_by(weights => sums.order_of(weights))
  near.sort_by(beat => -beat.period())
  Survey { exact, near }
}
