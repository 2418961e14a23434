import math { tau }
import ./helpers { ShortStep, limit_of, pixels_in_mm, set_of, sum_of }

type Pixels = Int where 1 <= it <= 150

test "a beat that's exactly at the limit passes, and one a micrometer over it doesn't" {
  set = set_of([(10, 0), (11, 0)])
  expect approve(set, limit_of(11, 2)) is not none
  expect approve(set, limit_of(10.999, 2)) is none

  slowest = survey(set, limit_of(10.999, 2)).near[0]
  expect slowest.weights == sum_of([(1, 0), (-1, 0)]) and slowest.is_too_coarse
  expect slowest.period().to_fixed(6) == "110.000000" and slowest.band_angle() == 90.0
}

test "three inks can beat when no two of them do" {
  set = set_of([(13, 3), (3, 13), (9, 9)])
  expect approve(set, limit_of(5, 2)) is not none
  expect approve(set, limit_of(5, 3)) is none
  expect survey(set, limit_of(5, 3)).near[0].weights == sum_of([(1, 0), (-1, 0), (0, 1)])
}

test "frequencies that cancel exactly make no beat" {
  set = set_of([(12, 4), (4, 12), (10, 10)])
  expect survey(set, limit_of(5, 3)).exact == [sum_of([(1, 0), (-1, 0), (0, 1)])]
  expect approve(set, limit_of(5, 3)) is not none
}

test "two inks on one grid cancel, whichever step names it" {
  expect survey(set_of([(5, 2), (-2, 5)]), limit_of(5, 2)).exact == [sum_of([(1, 0), (0, 1)])]
}

test "a sum that misses zero by less than a trillionth doesn't cancel" {
  found = survey(set_of([(14_998, 0), (14_999, 0), (15_000, 0)]), limit_of(5, 4))
  expect found.exact.is_empty()
  expect found.near[0].weights == sum_of([(1, 0), (-2, 0), (1, 0)])
  expect found.near[0].period().round() == F64(14_998 * 14_999 * 15_000 / 2)
}

// The printer's formula for two rulings, which knows nothing of sums or fractions.
fn textbook_period(a: ShortStep<12>, b: ShortStep<12>) -> F64 {
  p = F64(a.x).hypot(F64(a.y))
  q = F64(b.x).hypot(F64(b.y))
  between = F64(a.y).atan2(F64(a.x)) - F64(b.y).atan2(F64(b.x))
  p * q / (p * p + q * q - 2.0 * p * q * max(between.cos().abs(), between.sin().abs())).sqrt()
}

test "two inks beat as the textbook says" (a: ShortStep<12>, b: ShortStep<12>, limit: Pixels) {
  set = [a.screen(), b.screen()]

  // The textbook knows nothing of pixels, which matter to dots this close. The next test has those.
  if set.any(screen => screen.spacing() < 2.5) { return }

  rule = limit_of(pixels_in_mm(limit), 2)
  found = survey(set, rule)
  is_same_grid = [(a.x, a.y), (-a.y, a.x), (-a.x, -a.y), (a.y, -a.x)].has((b.x, b.y))
  expect found.exact.size == if is_same_grid { 1 } else { 0 }
  if is_same_grid { return }

  period = textbook_period(a, b)
  expect (found.near[0].period() - period).abs() < 1e-6
  expect (approve(set, rule) is none) == (period > F64(limit) + 1e-6)
}

// Returns how many cycles a sum's wave moves on by from the pixel at (0, 0) to the one at (x, y).
// It only looks at the wave's height and slope there, as a printer would.
fn advance(set: [Screen], weights: [Weight], x: Int, y: Int) -> F64 {
  var phase = 0.0
  for ink, screen in set {
    along = F64(x * screen.x + y * screen.y) / F64(screen.area())
    across = F64(y * screen.x - x * screen.y) / F64(screen.area())
    phase += tau * (F64(weights[ink].along) * along + F64(weights[ink].across) * across)
  }

  phase.sin().atan2(phase.cos()) / tau
}

test "each sum beats as its wave does from one pixel to the next" (
  a: ShortStep<12>,
  b: ShortStep<12>,
  limit: Pixels,
) {
  set = [a.screen(), b.screen()]
  rule = limit_of(pixels_in_mm(limit), each(2, 5))
  found = survey(set, rule)
  for weights in found.exact {
    expect advance(set, weights, 1, 0).hypot(advance(set, weights, 0, 1)) < 1e-9
  }

  for beat in found.near {
    period = 1.0 / advance(set, beat.weights, 1, 0).hypot(advance(set, beat.weights, 0, 1))
    expect (beat.period() - period).abs() < 1e-6
    expect beat.is_too_coarse == (period > F64(limit) + 1e-6)
  }

  expect (approve(set, rule) is none) == found.near.any(beat => beat.is_too_coarse)
}

test "frequencies that add up to a whole cycle for each pixel cancel exactly" {
  found = survey(set_of([(2, 0), (3, 0), (6, 0)]), limit_of(5, 3))
  expect found.exact.has(sum_of([(1, 0), (1, 0), (1, 0)]))
}
