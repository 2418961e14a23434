import ./helpers { ShortStep, drawing }

test "on (3, 1), half tone makes five-pixel plus signs" {
  dot = Dot(Screen { x: 3, y: 1 })
  expect drawing(10, 5, (column, row) => dot.inks(column, -row, Tone { ink: 1, solid: 2 })) == """
    ##.#...#.#
    #...#.###.
    .#.###.#..
    ###.#...#.
    .#...#.###
    """
}

test "of pixels that are as near, the lower is inked first, and then the left" {
  expect Dot(Screen { x: 3, y: 0 }).pixels.map(pixel => (Int(pixel.x), Int(pixel.y)))
    == [(0, 0), (0, -1), (-1, 0), (1, 0), (0, 1), (-1, -1), (1, -1), (-1, 1), (1, 1)]
}

// A square on each leg of the step, side by side, has one of each of a dot's pixels.
fn two_squares(step: ShortStep<9>) -> List<(Int, Int)> {
  (a, b) = if step.x * step.y < 0 {
    (step.y.abs(), step.x.abs())
  } else {
    (step.x.abs(), step.y.abs())
  }

  List.filled_by(a * a, at => (at % a, at / a)) + List.filled_by(b * b, at => (a + at % b, at / b))
}

test "each darker tone adds one pixel to a dot, anywhere on the plane" (
  step: ShortStep<9>,
  left: i16,
  bottom: i16,
) {
  dot = Dot(step.screen())
  pixels = two_squares(step)
  var lighter = List<(Int, Int)>()
  for share in 0..=pixels.size {
    tone = Tone { ink: u32(share), solid: u32(pixels.size) }
    inked = pixels.filter(((x, y)) => dot.inks(left + x, bottom + y, tone))
    expect inked.size == share and Set.of(inked).has_all(Set.of(lighter))
    lighter = inked
  }
}

test "a tone repeats at each step" (step: ShortStep<9>, x: i32, y: i32, ink: u8) {
  dot = Dot(step.screen())
  tone = Tone { ink, solid: 255 }
  expect dot.inks(x + step.x, y + step.y, tone) == dot.inks(x, y, tone)
  expect dot.inks(x - step.y, y + step.x, tone) == dot.inks(x, y, tone)
}

test "every short step's dot has x² + y² pixels" {
  for x in -12..=12 {
    for y in -12..=12 {
      if x != 0 or y != 0 { expect Dot(Screen { x, y }).pixels.size == x * x + y * y }
    }
  }
}
