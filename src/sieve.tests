import ./helpers { ShortStep, limit_of, period_in_mm, pixels_in_mm }

type Steps = List<ShortStep<14>> where 2 <= it.size <= 4
type Pixels = Int where 1 <= it <= 200

// As in the search, a screen goes through each sieve that's made before it's chosen.
fn is_ruled_out(set: [Screen], rule: Test) -> Bool {
  var sieve = Sieve(rule)
  for at, screen in set {
    sieve = sieve.adding(screen)
    if set[at + 1..].any(later => sieve.rules_out(later)) { return true }
  }

  false
}

test "a beat at the limit, and a sum near zero, are left to the exact test" {
  pair = [Screen { x: 10, y: 0 }, Screen { x: 11, y: 0 }]
  expect is_ruled_out(pair, limit_of(10.999, 2)) and not is_ruled_out(pair, limit_of(11, 2))

  exact = [Screen { x: 12, y: 4 }, Screen { x: 4, y: 12 }, Screen { x: 10, y: 10 }]
  expect not is_ruled_out(exact, limit_of(5, 3))
}

test "the first and last screens may be the only ones that beat" {
  set = [Screen { x: 0, y: 3 }, Screen { x: 1, y: 0 }, Screen { x: 0, y: 2 }]
  expect is_ruled_out(set, limit_of(0.201, 2))
}

// The extra micrometer keeps the limit clear of periods that are a whole number of pixels.
test "away from the limit, the sieve agrees with the exact test" (steps: Steps, limit: Pixels) {
  set = steps.map(step => step.screen())
  rule = limit_of(pixels_in_mm(limit) + 0.001, each(2..=4))
  expect is_ruled_out(set, rule) == (beats.approve(set, rule) is none)
}

// The tightest limit that a set passes is where a sieve that's too eager, or too lax, shows first.
fn check_at_slowest_beat(set: [Screen], order: Order) {
  slowest = beats.survey(set, limit_of(0.001, order)).near.first() else {
    expect not is_ruled_out(set, limit_of(0.001, order))  // Every sum cancels, so any limit is met.
    return
  }

  period = period_in_mm(slowest)
  expect not is_ruled_out(set, limit_of(period + 0.001, order))
  expect is_ruled_out(set, limit_of(period - 0.001, order))
}

test "at every order, the sieve keeps a pair that just passes and drops one that just fails" (
  a: ShortStep<14>,
  b: ShortStep<14>,
) {
  set = [a.screen(), b.screen()]
  check_at_slowest_beat(set, each(2..=sums.max_order))
}

test "the sieve judges a close call whose beat takes the whole order" {
  order = each(3..=sums.max_order)

  // Here b's frequency is nearly `order - 1` times a's.
  a = Screen { x: 20 * (order - 1) + 1, y: 1 }
  b = Screen { x: 20, y: 0 }
  slowest = beats.survey([a, b], limit_of(0.001, order)).near[0]
  expect sums.order_of(slowest.weights) == order
  check_at_slowest_beat([a, b], order)
  check_at_slowest_beat([b, a], order)
}

test "the sieve judges a close call among three inks, at every order" {
  set = [Screen { x: 13, y: 4 }, Screen { x: 3, y: 14 }, Screen { x: 9, y: 10 }]
  check_at_slowest_beat(set, each(2..=sums.max_order))
}

test "the sieve judges a close call whose beat is against the printer's pixels" {
  check_at_slowest_beat([Screen { x: 4, y: 1 }, Screen { x: 1, y: 4 }], 4)
  check_at_slowest_beat([Screen { x: 2, y: 1 }, Screen { x: 2, y: 2 }, Screen { x: 3, y: 0 }], 3)
  check_at_slowest_beat([Screen { x: 1, y: 1 }, Screen { x: 1, y: 1 }], 2)
}

fn is_blocked(screen: Screen, chosen: [Screen], center: Screen, rule: Test) -> Bool {
  var sieve = Sieve(rule)
  for earlier in chosen { sieve = sieve.adding(earlier) }
  distance(center, screen) < sieve.blocked_radius(center)
}

test "no screen inside a blocked radius passes the exact test" (steps: Steps, limit: Pixels) {
  set_time_limit(120s)
  set = steps.map(step => step.screen())
  (center, chosen) = (set[0], set[1..])
  rule = limit_of(pixels_in_mm(limit), each(2..=4))
  for x in center.x - 2..=center.x + 2 {
    for y in center.y - 2..=center.y + 2 {
      if (x != 0 or y != 0) and is_blocked(Screen { x, y }, chosen, center, rule) {
        expect beats.approve(chosen + [Screen { x, y }], rule) is none
      }
    }
  }
}

test "a blocked radius ends just where the bands are at the limit" {
  // 1/20 + 1/50 - 1/15 is 1/300, and so is 1/20 + 1/50 - 2/30.
  (order, center_x, edge_x) = each((3, 15, 15), (4, 29, 30))
  chosen = [Screen { x: 20, y: 0 }, Screen { x: 50, y: 0 }]
  (center, edge) = (Screen { x: center_x, y: 0 }, Screen { x: edge_x, y: 0 })
  expect is_blocked(edge, chosen, center, limit_of(29.999, order))
  expect not is_blocked(edge, chosen, center, limit_of(30, order))
}

test "a screen that cancels exactly isn't blocked along with its neighbors" {
  scale = each(1, 7, 200)
  chosen = [Screen { x: 68 * scale, y: 17 * scale }, Screen { x: 21 * scale, y: 69 * scale }]
  exact = Screen { x: 51 * scale, y: 51 * scale }
  center = Screen { x: exact.x + 1, y: exact.y }
  rule = limit_of(pixels_in_mm(360 * scale), 3)
  expect is_ruled_out(chosen + [center], rule) and not is_blocked(exact, chosen, center, rule)

  nudged = [chosen[0], Screen { x: chosen[1].x + 1, y: chosen[1].y }]
  expect is_blocked(exact, nudged, center, rule)
}

test "a screen that cancels against the printer's pixels isn't blocked" {
  chosen = [Screen { x: 1, y: 0 }, Screen { x: 0, y: 1 }]
  rule = limit_of(0.001, 3)
  expect beats.approve(chosen + [chosen[0]], rule) is not none
  expect not is_blocked(chosen[0], chosen, Screen { x: 2, y: 0 }, rule)
}
