// Finds the whole-number grids that are near to what one ink asks for.

import ./inks { Ink }
import ./screens { Reach, Screen }

pub type SpacingTolerance = F64 where 0.0 <= it < 50.0, "has to be at least 0 and below 50"

// A square grid looks the same after a quarter turn, so 45° each way would find a grid twice.
pub type AngleTolerance = F64 where 0.0 <= it < 45.0, "has to be at least 0 and below 45"

pub data Tolerance { percent: SpacingTolerance, degrees: AngleTolerance }

// Keeps rounding from losing a grid that's exactly at a tolerance, as 45° is when that's zero.
const rounding_allowance = 1e-9

// `drift` is how far the step lands from the one that was asked for, in millionths of that one's
// length. It's whole so that sets rank the same in whatever order their drifts are added.
pub data Grid { screen: Screen, drift: Size }

// The grids that one ink may be given, with the least drift first. `has_more` says whether others
// within the tolerance were left out.
pub data Choices { grids: List<Grid>, has_more: Bool }

// Returns how much wider the screen's spacing is than the ink's, in percent.
pub fn stretch(ink: Ink, screen: Screen) -> F64 {
  (screen.spacing() / ink.spacing.pixels - 1.0) * 100.0
}

// Returns how many degrees the screen is turned from the ink's angle.
pub fn turn(ink: Ink, screen: Screen) -> F64 {
  (x, y) = ideal_step(ink)
  (x * F64(screen.y) - y * F64(screen.x)).atan2(x * F64(screen.x) + y * F64(screen.y)).to_degrees()
}

pub fn Tolerance.allows(self, ink: Ink, screen: Screen) -> Bool {
  // The harm, in pixels: the dots never end up further from the ink's spacing than was allowed.
  claim if result {
    (screen.spacing() - ink.spacing.pixels).abs() <= ink.spacing.pixels * @percent / 100.0 + 1e-6
  }

  stretch(ink, screen).abs() <= @percent + rounding_allowance
    and turn(ink, screen).abs() <= @degrees + rounding_allowance
}

// A kept ink has just its own grid, if that's near enough. Any other has its nearest `count`.
pub fn choices_for(ink: Ink, tolerance: Tolerance, count: Int) -> Choices {
  require count >= 0
  claim every grid in result.grids {
    tolerance.allows(ink, grid.screen) and ink.may_use(grid.screen)
  }

  screen = ink.kept else return nearest(ink, tolerance, count)
  if not tolerance.allows(ink, screen) { return Choices { grids: [], has_more: false } }

  (ideal_x, ideal_y) = ideal_step(ink)
  distance = (F64(screen.x) - ideal_x).hypot(F64(screen.y) - ideal_y)
  Choices { grids: [Grid { screen, drift: drift_of(distance, ink) }], has_more: false }
}

// Returns the nearest `count` grids of those within the tolerance.
pub fn nearest(ink: Ink, tolerance: Tolerance, count: Int) -> Choices {
  require count >= 0
  claim every grid in result.grids { tolerance.allows(ink, grid.screen) }
  claim if result.has_more { result.grids.size == count } else { result.grids.size <= count }

  furthest = ink.spacing.pixels * (tolerance.percent / 100.0 + tolerance.degrees.to_radians()) + 1.0

  // A wide spacing can have millions of grids, so look only as far as it takes to find enough.
  var radius = 2.0
  loop {
    var grids = grids_within(radius, ink, tolerance)
    has_more = grids.size > count
    if has_more or radius >= furthest {
      grids.sort_by(grid => grid.drift)
      if has_more { grids.truncate(count) }
      return Choices { grids, has_more }
    }

    radius = min(2.0 * radius, furthest)
  }
}

fn grids_within(radius: F64, ink: Ink, tolerance: Tolerance) -> List<Grid> {
  claim every grid in result { tolerance.allows(ink, grid.screen) }

  (ideal_x, ideal_y) = ideal_step(ink)
  var grids = List<Grid>()
  for x in nearest_reach(ideal_x - radius)..=nearest_reach(ideal_x + radius) {
    for y in nearest_reach(ideal_y - radius)..=nearest_reach(ideal_y + radius) {
      distance = (F64(x) - ideal_x).hypot(F64(y) - ideal_y)
      if distance > radius or (x == 0 and y == 0) { continue }

      screen = Screen { x, y }
      if not tolerance.allows(ink, screen) { continue }

      grids.push(Grid { screen, drift: drift_of(distance, ink) })
    }
  }

  grids
}

fn drift_of(distance: F64, ink: Ink) -> Size {
  (distance / ink.spacing.pixels * 1e6).round().to_int(low: 0, high: 2_000_000)
    else panic("no tolerance allows a drift of two steps")
}

// Clamping loses no grid, since `inks.Pixels` and the tolerance keep each one within reach.
fn nearest_reach(pixels: F64) -> Reach {
  pixels.round().to_int_clamped(-screens.max_step, screens.max_step)
}

fn ideal_step(ink: Ink) -> (F64, F64) {
  radians = ink.angle.to_radians()
  (ink.spacing.pixels * radians.cos(), ink.spacing.pixels * radians.sin())
}
