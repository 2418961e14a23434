type Short = Int where -14 <= it <= 14
data ShortStep { x: Short, y: Short } where x != 0 or y != 0
type Steps = List<ShortStep> where 2 <= it.size <= 4
type Pixels = Int where 1 <= it <= 200

// At 254 dpi, a pixel is 100 micrometers.
fn limit_of(micrometers: Int, order: Order) -> Test {
  Test { dpi: 254, limit: beats.Millimeters.units(micrometers), order }
}

// As in the search, a screen goes through each sieve that's made before it's chosen.
fn is_ruled_out(set: [Screen], rule: Test) -> Bool {
  var sieve = Sieve(rule)
  for at, screen in set {
    sieve = sieve.adding(screen)
    if set[at + 1..].any(later => sieve.rules_out(later)) { return true }
  }

  false
}

test "a beat at the limit, and a sum near zero, are left to the exact test" {
  pair = [Screen { x: 10, y: 0 }, Screen { x: 11, y: 0 }]
  expect is_ruled_out(pair, limit_of(10_999, 2)) and not is_ruled_out(pair, limit_of(11_000, 2))

  exact = [Screen { x: 12, y: 4 }, Screen { x: 4, y: 12 }, Screen { x: 10, y: 10 }]
  expect not is_ruled_out(exact, limit_of(5000, 3))
}

test "the first and last screens may be the only ones that beat" {
  set = [Screen { x: 0, y: 3 }, Screen { x: 1, y: 0 }, Screen { x: 0, y: 2 }]
  expect is_ruled_out(set, limit_of(201, 2))
}

// The extra micrometer keeps the limit clear of periods that are a whole number of pixels.
test "away from the limit, it agrees with the exact test" (steps: Steps, limit: Pixels) {
  set = steps.map(step => Screen { x: step.x, y: step.y })
  rule = limit_of(100 * limit + 1, each(2..=4))
  expect is_ruled_out(set, rule) == (beats.approve(set, rule) is none)
}
