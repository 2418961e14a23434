// A quick test in floats, which lets the search drop a screen that's sure to make a coarse beat
// with the ones chosen so far. It never passes a set: close calls are left to `beats.approve`.

import ./beats { Test }
import ./screens { Screen }
import ./sums { Order, Weight }

// A sum is at most 8 cycles for each pixel, so rounding moves it by much less than this.
const margin = 1e-12

// A frequency, in cycles for each pixel.
data Wave { x: F64, y: F64 }

fn Wave.squared(self) -> F64 { @x * @x + @y * @y }

// On whole pixels, a whole cycle more or less for each pixel makes no difference. That can only
// slow a wave of more than half a cycle.
fn Wave.slowest_alias(self) -> Wave { Wave { x: @x - @x.round(), y: @y - @y.round() } }

// `all[n]` has the sums of order n of the chosen screens, and `newest[n]` those that involve the
// latest one. They stop one short of the test's order, which leaves room for another screen.
pub type Sieve {
  order: Order,
  lowest_allowed: F64,
  weights: Frozen<List<Weight>>,
  all: List<List<Wave>>,
  newest: List<List<Wave>>,
}

pub fn Sieve.new(test: Test) -> Sieve {
  newest = List.filled(test.order, List<Wave>())
  var all = copy newest
  all[0].push(Wave { x: 0.0, y: 0.0 })

  weights = sums.weights_up_to(test.order - 1).filter(weight => sums.is_first_turn([weight]))
  Sieve {
    order: test.order,
    lowest_allowed: 1.0 / test.limit_in_pixels(),
    weights: Frozen.of(weights),
    all,
    newest,
  }
}

// Returns the sieve for the screens that were chosen and this one.
pub fn Sieve.adding(self, screen: Screen) -> Sieve {
  var newest = List.filled(@order, List<Wave>())
  for weight in @weights {
    Wave { x, y } = wave_of(screen, weight)
    for rest in 0..@order - weight.order() {
      for sum in @all[rest] {
        for (turned_x, turned_y) in [(x, y), (-y, x), (-x, -y), (y, -x)] {
          newest[rest + weight.order()].push(Wave { x: sum.x + turned_x, y: sum.y + turned_y })
        }
      }
    }
  }

  all = List.filled_by(@order, order => @all[order] + newest[order])
  Sieve { ..self, all, newest }
}

// A sum of the chosen screens' frequencies, and its `total` once one more screen's are added with
// this weight.
data Sum { chosen: Wave, weight: Weight, total: Wave }

// Visits the sums that `screen` would make until `should_stop` returns true, and says if it did.
// It only looks at those that involve the latest screen, since earlier sieves have seen the rest.
fn Sieve.walk_sums(self, screen: Screen, should_stop: fn(Sum) -> Bool) -> Bool {
  for weight in @weights {
    wave = wave_of(screen, weight)
    for rest in 1..=@order - weight.order() {
      for chosen in @newest[rest] {
        total = Wave { x: chosen.x + wave.x, y: chosen.y + wave.y }
        if should_stop(Sum { chosen, weight, total }) { return true }
      }
    }
  }

  false
}

pub fn Sieve.rules_out(self, screen: Screen) -> Bool {
  highest = max(@lowest_allowed - margin, 0.0)
  @walk_sums(screen, sum => {
    // Nearly every sum ends here.
    if highest * highest <= sum.total.squared() <= 0.25 { return false }

    margin * margin < sum.total.slowest_alias().squared() < highest * highest
  })
}

// Any screen whose `distance` from `center` is less than this is sure to make a coarse beat, so
// thousands can be dropped for the cost of one.
pub fn Sieve.blocked_radius(self, center: Screen) -> F64 {
  // Past half a cycle, a sum might cancel against the printer's pixels.
  highest = (@lowest_allowed - margin).clamp(0.0, 0.5)
  var radius = 0.0
  _ = @walk_sums(center, sum => {
    squared = sum.total.squared()
    if squared < highest * highest and not may_be_canceled(sum.chosen, sum.weight) {
      // Moving a screen's frequency moves the beat's by this many times as much.
      gain = F64(sum.weight.along).hypot(F64(sum.weight.across))
      radius = max(radius, (highest - squared.sqrt()) / gain)
    }

    false  // A later sum may block more.
  })

  radius
}

// Returns how far apart two screens' frequencies are, in cycles for each pixel.
pub fn distance(a: Screen, b: Screen) -> F64 {
  F64(a.x - b.x).hypot(F64(a.y - b.y)) / (a.spacing() * b.spacing())
}

// With this weight, only the step (-x, -y) cancels `sum` exactly, and a screen's step is whole.
// Rounding moves even the longest by far less than a thousandth of a pixel. No step cancels a sum
// of zero, which gives NaN here, and so false.
fn may_be_canceled(sum: Wave, weight: Weight) -> Bool {
  squared = sum.squared()
  x = (F64(weight.along) * sum.x + F64(weight.across) * sum.y) / squared
  y = (F64(weight.along) * sum.y - F64(weight.across) * sum.x) / squared
  (x - x.round()).abs() < 1e-3 and (y - y.round()).abs() < 1e-3
}

fn wave_of(screen: Screen, weight: Weight) -> Wave {
  area = F64(screen.area())
  Wave {
    x: F64(weight.along * screen.x - weight.across * screen.y) / area,
    y: F64(weight.along * screen.y + weight.across * screen.x) / area,
  }
}
