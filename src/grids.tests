import ./helpers { ink_of }

type Tenths = Int where 20 <= it <= 250
type Angle = Int where -360 <= it <= 360
type Percent = Int where 0 <= it < 50
type Turn = Int where 0 <= it < 45

const usual = Tolerance { percent: 10.0, degrees: 5.0 }

fn steps(spacing: F64, angle: F64, tolerance: Tolerance, count: Size = 99) -> List<(Int, Int)> {
  nearest(ink_of(spacing, angle), tolerance, count).grids
    .map(grid => (Int(grid.screen.x), Int(grid.screen.y)))
}

test "the nearest grid comes first" {
  expect steps(600.0 / 45.0, 15.0, usual) == [(13, 3), (13, 4), (12, 3), (12, 4), (14, 3), (14, 4)]
}

test "a step points the way that was asked for" {
  expect steps(600.0 / 45.0, 105.0, usual, 1) == [(-3, 13)]
  expect steps(600.0 / 45.0, -15.0, usual, 1) == [(13, -3)]
}

test "a grid that's exactly at the tolerance is kept" {
  expect steps(10.0, 0.0, usual) == [(10, 0), (9, 0), (11, 0)]
  expect steps(10.0, 45.0, Tolerance { percent: 10.0, degrees: 0.0 }) == [(7, 7)]
  expect steps(10.0, 90.0, Tolerance { percent: 0.0, degrees: 0.0 }) == [(0, 10)]
}

test "a grid that's a ten-millionth past the tolerance is left out" {
  expect steps(10.0, 0.0, Tolerance { percent: 9.999_999_9, degrees: 5.0 }) == [(10, 0)]

  exactly_five = Tolerance { percent: 0.0, degrees: 5.0 }
  side = each(-1.0, 1.0)
  expect steps(10.0, side * 5.0, exactly_five) == [(10, 0)]
  expect steps(10.0, side * 5.000_000_1, exactly_five) == []
}

test "a drift is the distance to the step that was asked for, in millionths of that step" {
  found = nearest(ink_of(30.0, 90.0), usual, 99).grids
  for (x, y, drift) in [(0, 30, 0), (0, 27, 100_000), (0, 32, 66_667), (-1, 31, 47_140)] {
    expect found.has(Grid { screen: Screen { x, y }, drift })
  }
}

test "a wide spacing loses none of its furthest grids" {
  angle = each(0.0, 90.0, 180.0, -90.0)
  found = steps(10_000.0, angle, Tolerance { percent: 2.0, degrees: 0.0 }, 999)
  expect found.map(((x, y)) => (x + y).abs()).sorted() == List.filled_by(401, at => 9800 + at)
  expect steps(1000.0, angle, Tolerance { percent: 49.9, degrees: 0.0 }, 9999).size == 999

  // These are all the steps that are exactly 250 long. The last two are 36.87° from level.
  expect steps(250.0, 0.0, Tolerance { percent: 0.0, degrees: 37.0 })
    == [(250, 0), (240, -70), (240, 70), (234, -88), (234, 88), (200, -150), (200, 150)]
}

test "the widest tolerance keeps the widest spacing within a screen's reach" {
  expect inks.Pixels.of(F64(screens.max_step) / 1.5 + 0.001) is none
  expect SpacingTolerance.of(50.0) is none
}

test "the finest spacing may have no grid, and the widest has plenty" {
  expect steps(2.0, 15.0, usual) == []
  expect steps(10_000.0, 0.0, Tolerance { percent: 49.9, degrees: 44.9 }, 1) == [(10_000, 0)]
}

test "trying every step finds the same grids" (
  tenths: Tenths,
  angle: Angle,
  percent: Percent,
  degrees: Turn,
  count: u8,
) {
  ink = ink_of(F64(tenths) / 10.0, F64(angle))
  var expected = Set<(Int, Int)>()
  for x in -40..=40 {
    for y in -40..=40 {
      squared = (x * x + y * y) * 1_000_000
      if not ((tenths * (100 - percent)).pow(2) <= squared <= (tenths * (100 + percent)).pow(2)) {
        continue
      }

      off = (F64(y).atan2(F64(x)).to_degrees() - F64(angle) + 900.0) % 360.0 - 180.0
      if off.abs() <= F64(degrees) + 1e-7 { _ = expected.add((x, y)) }
    }
  }

  tolerance = Tolerance { percent: F64(percent), degrees: F64(degrees) }
  all = nearest(ink, tolerance, 9999).grids
  expect all.size == expected.size and all.all(grid => expected.has((grid.screen.x, grid.screen.y)))
  expect all.map(grid => grid.drift).is_sorted()

  few = nearest(ink, tolerance, count)
  expect few.grids == all.first_items(count) and few.has_more == (all.size > count)
}

test "a kept ink has just its own grid, with the usual drift, however few are asked for" {
  ink = ink_of(30.0, each(15.0, -100.0))
  for grid in nearest(ink, usual, 99).grids {
    expect choices_for(Ink { ..ink, kept: grid.screen }, usual, 1)
      == Choices { grids: [grid], has_more: false }
  }
}

test "a kept step has to be within the tolerance" {
  (x, y, count) = each((11, 0, 1), (12, 0, 0), (10, 1, 0), (0, 10, 0), (-15_000, 15_000, 0))
  ink = Ink { ..ink_of(10.0, 0.0), kept: Screen { x, y } }
  expect choices_for(ink, usual, 99).grids.size == count
}
