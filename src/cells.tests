import ./helpers { ShortStep, set_of }

fn cell_of(steps: [(Int, Int)]) -> Cell { common_cell(set_of(steps)) }

fn is_shared_dot(steps: [(Int, Int)], x: Int, y: Int) -> Bool {
  steps.all(
    ((a, b)) => (x * a + y * b) % (a * a + b * b) == 0 and (y * a - x * b) % (a * a + b * b) == 0
  )
}

test "one screen's cell is its own step, turned to point right" {
  step = each((12, 3), (-3, 12), (-12, -3), (3, -12))
  expect cell_of([step]).side == Point(12, 3)
  expect cell_of([step]).upright_width().to_int() == 51
}

test "screens with a tangent of one third repeat soon" {
  expect cell_of([(3, 1), (1, 3)]).side == Point(5, 5)
  expect cell_of([(3, 1), (1, 3)]).upright_width().to_int() == 10
  expect cell_of([(3, 1), (1, 3), (2, 2), (3, 0)]).side == Point(30, 30)
  expect cell_of([(3, 4)]).width() == 5.0
}

test "a cell can be wider than 64 bits can count" {
  cell = cell_of([(9973, 0), (9967, 0), (0, 9949), (9941, 0), (9931, 0), (3, 4)])
  expect "{cell.upright_width()}" == "2440803247845617492225"
}

test "trying every point finds the same smallest cells" (
  a: ShortStep<4>,
  b: ShortStep<4>,
  c: ShortStep<4>?,
) {
  var steps: List<(Int, Int)> = [(a.x, a.y), (b.x, b.y)]
  if c is some(third) { steps.push((third.x, third.y)) }

  var width = 1
  while not is_shared_dot(steps, width, 0) { width += 1 }

  var nearest = (width, 0), norm = width * width
  for x in 1..=182 {  // No side is longer than the product of the steps, which is at most √32³.
    for y in 0..=182 {
      if x * x + y * y < norm and is_shared_dot(steps, x, y) {
        nearest = (x, y)
        norm = x * x + y * y
      }
    }
  }

  expect cell_of(steps).side == Point(nearest.0, nearest.1)
  expect cell_of(steps).upright_width().to_int() == width
}
