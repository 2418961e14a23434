type Tenths = Int where 20 <= it <= 250
type Angle = Int where -360 <= it <= 360
type Percent = Int where 0 <= it < 50
type Turn = Int where 0 <= it < 45

const usual = Tolerance { percent: 10.0, degrees: 5.0 }

fn steps(spacing: F64, angle: F64, tolerance: Tolerance, count: Size = 99) -> List<(Int, Int)> {
  nearby(Ink { name: "a", spacing, angle }, tolerance, count).grids
    .map(grid => (Int(grid.screen.x), Int(grid.screen.y)))
}

test "the nearest grid comes first" {
  expect steps(600.0 / 45.0, 15.0, usual) == [(13, 3), (13, 4), (12, 3), (12, 4), (14, 3), (14, 4)]
}

test "a step points the way that was asked for" {
  expect steps(600.0 / 45.0, 105.0, usual, 1) == [(-3, 13)]
  expect steps(600.0 / 45.0, -15.0, usual, 1) == [(13, -3)]
}

test "a grid that's exactly at the tolerance is kept" {
  expect steps(10.0, 0.0, usual) == [(10, 0), (9, 0), (11, 0)]
  expect steps(10.0, 45.0, Tolerance { percent: 10.0, degrees: 0.0 }) == [(7, 7)]
  expect steps(10.0, 90.0, Tolerance { percent: 0.0, degrees: 0.0 }) == [(0, 10)]
}

test "the finest spacing may have no grid, and the widest has plenty" {
  expect steps(2.0, 15.0, usual) == []
  expect steps(10_000.0, 0.0, Tolerance { percent: 49.9, degrees: 44.9 }, 1) == [(10_000, 0)]
}

test "trying every step finds the same grids" (
  tenths: Tenths,
  angle: Angle,
  percent: Percent,
  degrees: Turn,
  count: u8,
) {
  ink = Ink { name: "a", spacing: F64(tenths) / 10.0, angle: F64(angle) }
  var expected = Set<(Int, Int)>()
  for x in -40..=40 {
    for y in -40..=40 {
      squared = (x * x + y * y) * 1_000_000
      if not ((tenths * (100 - percent)).pow(2) <= squared <= (tenths * (100 + percent)).pow(2)) {
        continue
      }

      off = (F64(y).atan2(F64(x)).to_degrees() - F64(angle) + 900.0) % 360.0 - 180.0
      if off.abs() <= F64(degrees) + 1e-7 { _ = expected.add((x, y)) }
    }
  }

  tolerance = Tolerance { percent: F64(percent), degrees: F64(degrees) }
  all = nearby(ink, tolerance, 9999).grids
  expect all.size == expected.size and all.all(grid => expected.has((grid.screen.x, grid.screen.y)))
  expect all.map(grid => grid.drift).is_sorted()

  nearest = nearby(ink, tolerance, count)
  expect nearest.grids == all.first_items(count) and nearest.has_more == (all.size > count)
}
