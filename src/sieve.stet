// A quick test in floats, which lets the search drop a screen that's sure to make a coarse beat
// with the ones chosen so far. It never passes a set: close calls are left to `beats.approve`.

import ./beats { Test }
import ./screens { Screen }
import ./sums { Order, Weight }

// A sum is at most 8 cycles for each pixel, so rounding moves it by much less than this.
const margin = 1e-12

// A frequency, in cycles for each pixel.
data Wave { x: F64, y: F64 }

// `all[n]` has the sums of order n of the chosen screens, and `newest[n]` those that involve the
// latest one. They stop one short of the test's order, which leaves room for another screen.
pub type Sieve {
  order: Order,
  lowest_allowed: F64,
  weights: Frozen<List<Weight>>,
  all: List<List<Wave>>,
  newest: List<List<Wave>>,
}

pub fn Sieve.new(test: Test) -> Sieve {
  newest = List.filled(test.order, List<Wave>())
  var all = copy newest
  all[0].push(Wave { x: 0.0, y: 0.0 })

  weights = sums.weights_up_to(test.order - 1).filter(weight => sums.is_first_turn([weight]))
  Sieve {
    order: test.order,
    lowest_allowed: 1.0 / test.limit_in_pixels(),
    weights: Frozen.of(weights),
    all,
    newest,
  }
}

// Returns the sieve for the screens that were chosen and this one.
pub fn Sieve.adding(self, screen: Screen) -> Sieve {
  var newest = List.filled(@order, List<Wave>())
  for weight in @weights {
    Wave { x, y } = wave_of(screen, weight)
    for rest in 0..@order - weight.order() {
      for sum in @all[rest] {
        for (turned_x, turned_y) in [(x, y), (-y, x), (-x, -y), (y, -x)] {
          newest[rest + weight.order()].push(Wave { x: sum.x + turned_x, y: sum.y + turned_y })
        }
      }
    }
  }

  all = List.filled_by(@order, order => @all[order] + newest[order])
  Sieve { ..self, all, newest }
}

// Only looks at sums that involve the latest screen, since the earlier sieves have seen the rest.
pub fn Sieve.rules_out(self, screen: Screen) -> Bool {
  highest = max(@lowest_allowed - margin, 0.0)
  for weight in @weights {
    wave = wave_of(screen, weight)
    for rest in 1..=@order - weight.order() {
      for sum in @newest[rest] {
        x = sum.x + wave.x
        y = sum.y + wave.y
        squared = x * x + y * y
        if highest * highest <= squared <= 0.25 { continue }  // Nearly every sum ends here.

        if margin * margin < slowest_alias_squared(x, y) < highest * highest { return true }
      }
    }
  }

  false
}

// Any screen whose `distance` from `center` is less than this is sure to make a coarse beat, so
// thousands can be dropped for the cost of one. It looks at the same sums as `rules_out`.
pub fn Sieve.blocked_radius(self, center: Screen) -> F64 {
  // Past half a cycle, a sum might cancel against the printer's pixels.
  highest = (@lowest_allowed - margin).clamp(0.0, 0.5)
  var radius = 0.0
  for weight in @weights {
    wave = wave_of(center, weight)
    for rest in 1..=@order - weight.order() {
      for sum in @newest[rest] {
        squared = (sum.x + wave.x).powi(2) + (sum.y + wave.y).powi(2)
        if squared >= highest * highest or may_be_canceled(sum, weight) { continue }

        // Moving a screen's frequency moves the beat's by this many times as much.
        gain = F64(weight.along).hypot(F64(weight.across))
        radius = max(radius, (highest - squared.sqrt()) / gain)
      }
    }
  }

  radius
}

// Returns how far apart two screens' frequencies are, in cycles for each pixel.
pub fn distance(a: Screen, b: Screen) -> F64 {
  F64(a.x - b.x).hypot(F64(a.y - b.y)) / (a.spacing() * b.spacing())
}

// With this weight, only the step (-x, -y) cancels `sum` exactly, and a screen's step is whole.
// Rounding moves even the longest by far less than a thousandth of a pixel. No step cancels a sum
// of zero, which gives NaN here, and so false.
fn may_be_canceled(sum: Wave, weight: Weight) -> Bool {
  squared = sum.x * sum.x + sum.y * sum.y
  x = (F64(weight.along) * sum.x + F64(weight.across) * sum.y) / squared
  y = (F64(weight.along) * sum.y - F64(weight.across) * sum.x) / squared
  (x - x.round()).abs() < 1e-3 and (y - y.round()).abs() < 1e-3
}

// On whole pixels, a whole cycle more or less for each pixel makes no difference. That can only
// slow a wave of more than half a cycle.
fn slowest_alias_squared(x: F64, y: F64) -> F64 {
  (x - x.round()).powi(2) + (y - y.round()).powi(2)
}

fn wave_of(screen: Screen, weight: Weight) -> Wave {
  area = F64(screen.area())
  Wave {
    x: F64(weight.along * screen.x - weight.across * screen.y) / area,
    y: F64(weight.along * screen.y + weight.across * screen.x) / area,
  }
}
