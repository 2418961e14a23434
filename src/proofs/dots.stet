// The terms and lemmas behind the claims about a dot's pixels.

part of dots

// Whether a pixel is within half a step of (0, 0), both along the grid and across it. One that's
// halfway between two dots belongs to the second.
spec fn is_within_half_step(screen: Screen, x: Int, y: Int) -> Bool {
  -screen.area() <= 2 * (x * screen.x + y * screen.y) < screen.area()
    and -screen.area() <= 2 * (y * screen.x - x * screen.y) < screen.area()
}

spec fn Offset.is_in_dot_of(self, screen: Screen) -> Bool { is_within_half_step(screen, @x, @y) }

// Whether no pixel is listed twice, or after one with a larger key.
spec fn are_ranked(pixels: [Offset]) -> Bool {
  every later in 0..pixels.size {
    every earlier in 0..later { pixels[earlier].key() < pixels[later].key() }
  }
}

pub proof fn nearer_pixel_ranks_first(a: Offset, b: Offset) {
  require a.x * a.x + a.y * a.y < b.x * b.x + b.y * b.y
  claim a.key() < b.key()
}

// Whether `pixels` has just the dot's pixels that come before (x, y) in its rows, and each once.
spec fn lists_pixels_before(screen: Screen, pixels: [Offset], x: Int, y: Int) -> Bool {
  pixels.all_distinct(pixel => pixel.key())
    and every pixel in pixels { pixel.is_in_dot_of(screen) and pixel.is_before(x, y) }
    and every pixel: Offset {
      if pixel.is_in_dot_of(screen) and pixel.is_before(x, y) { pixels.has(pixel) }
    }
}

spec fn Offset.is_before(self, x: Int, y: Int) -> Bool { @y < y or (@y == y and @x < x) }

proof fn dot_is_within_reach(screen: Screen, x: Int, y: Int) {
  require is_within_half_step(screen, x, y)
  claim 2 * x.abs() <= screen.x.abs() + screen.y.abs()
  claim 2 * y.abs() <= screen.x.abs() + screen.y.abs()

  along = 2 * (x * screen.x + y * screen.y)
  across = 2 * (y * screen.x - x * screen.y)
  mix_is_bounded(2 * x, along, screen.x, -across, screen.y, screen.area())
  mix_is_bounded(2 * y, across, screen.x, along, screen.y, screen.area())
}

// A fraction of `a` plus a fraction of `b` is no further from zero than the two together.
proof fn mix_is_bounded(mix: Int, of_a: Int, a: Int, of_b: Int, b: Int, whole: Int) {
  require whole > 0, -whole <= of_a <= whole, -whole <= of_b <= whole
  require mix * whole == of_a * a + of_b * b
  claim max(mix, -mix) <= max(a, -a) + max(b, -b)
}

proof fn dots_add(screen: Screen, x: Int, y: Int, other_x: Int, other_y: Int) {
  require screen.has_dot_at(x, y), screen.has_dot_at(other_x, other_y)
  claim screen.has_dot_at(x + other_x, y + other_y)
}

// Two dots are at least a step apart, so no pixel is within half a step of both.
proof fn pixel_has_one_dot(screen: Screen, x: Int, y: Int, a: Offset, b: Offset) {
  require a.is_in_dot_of(screen), screen.has_dot_at(x - a.x, y - a.y)
  require b.is_in_dot_of(screen), screen.has_dot_at(x - b.x, y - b.y)
  claim a == b

  prove a.x * screen.x + a.y * screen.y == b.x * screen.x + b.y * screen.y
  prove a.y * screen.x - a.x * screen.y == b.y * screen.x - b.x * screen.y
}
