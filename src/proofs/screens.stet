// The lemmas behind `repeats_only_at_dots`.

part of screens

// Where a pixel is from the nearest dot's center, in the units of `is_in_dot`.
spec fn Screen.offset(self, pixel: Shift) -> Shift {
  Shift {
    x: centered(pixel.x * @x + pixel.y * @y, @area()),
    y: centered(pixel.y * @x - pixel.x * @y, @area()),
  }
}

// How far `n` is past the nearest multiple of `period`.
spec fn centered(n: Int, period: Int) -> Int {
  if period <= 0 { return n }

  rest = n.floor_mod(period)
  if 2 * rest > period { rest - period } else { rest }
}

proof fn centered_is_nearest(n: Int, period: Int, rest: Int) {
  require period > 0, (n - rest).floor_mod(period) == 0, -period <= 2 * rest <= period
  claim centered(n, period) == rest or centered(n, period) == -rest
}

proof fn quarter_turn_keeps_ink(screen: Screen, x: Int, y: Int) {
  claim screen.has_ink_at(-y, x) == screen.has_ink_at(x, y)
}

proof fn diagonal_repeats(screen: Screen, shift: Shift, pixel: Shift) {
  require screen.repeats_at(shift)
  claim screen.has_ink_at(pixel.x + shift.x - shift.y, pixel.y + shift.y + shift.x)
    == screen.has_ink_at(pixel.x, pixel.y)

  turned = Shift { x: pixel.y + shift.y, y: -pixel.x - shift.x }
  quarter_turn_keeps_ink(screen, turned.x, turned.y)

  // Shifting the turned pixel, and turning it back, shifts it along the square's other side.
  quarter_turn_keeps_ink(screen, turned.x + shift.x, turned.y + shift.y)
}

proof fn diagonal_ends_further(screen: Screen, shift: Shift) {
  require 8 * screen.offset(shift).norm() <= screen.area() * screen.area()
  claim screen.offset(Shift { x: shift.x - shift.y, y: shift.y + shift.x }).norm()
    == 2 * screen.offset(shift).norm()

  along = shift.x * screen.x + shift.y * screen.y
  across = shift.y * screen.x - shift.x * screen.y
  centered_diagonal(along, across, screen.area())
}

proof fn centered_diagonal(a: Int, b: Int, period: Int) {
  require period > 0
  require 8 * Shift { x: centered(a, period), y: centered(b, period) }.norm() <= period * period
  claim Shift { x: centered(a - b, period), y: centered(a + b, period) }.norm()
    == 2 * Shift { x: centered(a, period), y: centered(b, period) }.norm()

  u = centered(a, period)
  v = centered(b, period)
  prove (2 * (u - v)) * (2 * (u - v)) + (2 * (u + v)) * (2 * (u + v)) <= period * period
  prove -period <= 2 * (u - v) <= period
  prove -period <= 2 * (u + v) <= period
  centered_is_nearest(a - b, period, u - v)
  centered_is_nearest(a + b, period, u + v)
}
