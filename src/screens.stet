// One ink's screen: a square grid of dots, whose step is a whole number of printer pixels.
// Everywhere in this program x runs to the right, y runs up, and angles turn counterclockwise.

part proofs/screens

import ./shifts { Shift }

// This is far more than any halftone needs, and lets `is_inked` work in 64 bits.
pub const max_step = 15_000

pub type Reach = Int where -max_step <= it <= max_step

// There's a dot at (0, 0). Its neighbors are at (x, y) and at each quarter turn of that step.
pub data Screen { x: Reach, y: Reach } where x != 0 or y != 0

// Returns the number of pixels for each dot, which is also the square of the dot spacing.
pub fn Screen.area(self) -> Int {
  claim result == @x * @x + @y * @y and result > 0

  @x * @x + @y * @y
}

// Returns the distance between neighboring dots, in pixels.
pub fn Screen.spacing(self) -> F64 {
  claim result > 0.0 and (result * result - F64(@x * @x + @y * @y)).abs() <= 1e-6

  F64(@area()).sqrt()
}

// Whether (x, y) is a whole number of steps along the grid and a whole number across it.
pub spec fn Screen.has_dot_at(self, x: Int, y: Int) -> Bool {
  (x * @x + y * @y).floor_mod(@area()) == 0 and (y * @x - x * @y).floor_mod(@area()) == 0
}

// The screen's pattern on the endless plane, where a common cell may be too large for an Int.
pub spec fn Screen.has_ink_at(self, x: Int, y: Int) -> Bool {
  along = (x * @x + y * @y).floor_mod(@area())
  across = (y * @x - x * @y).floor_mod(@area())
  @is_in_dot(along, across)
}

// Whether every pixel is the same as the one that's `shift` away from it.
pub spec fn Screen.repeats_at(self, shift: Shift) -> Bool {
  every pixel: Shift {
    @has_ink_at(pixel.x + shift.x, pixel.y + shift.y) == @has_ink_at(pixel.x, pixel.y)
  }
}

// Returns whether the pixel at (x, y) gets ink in a flat tint.
pub fn Screen.is_inked(self, x: Int, y: Int) -> Bool {
  claim result == @has_ink_at(x, y)

  area = @area()
  @is_in_dot((x * @x + y * @y).floor_mod(area), (y * @x - x * @y).floor_mod(area))
}

// `along` and `across` place a pixel between four dots, in units that make one step `area` long.
// A dot's radius is √(1/8) of a step, which gives a tint of about 40%, where bands show well.
fn Screen.is_in_dot(self, along: Int, across: Int) -> Bool {
  require 0 <= along < @area(), 0 <= across < @area()

  area = @area()
  u = min(along, area - along)
  v = min(across, area - across)
  8 * (u * u + v * v) <= area * area
}

// A square cell whose side runs from one dot to another has no seam: the pixels past each of its
// edges are the same as the cell's own.
pub proof fn cell_has_no_seam(screen: Screen, side_x: Int, side_y: Int, x: Int, y: Int) {
  require screen.has_dot_at(side_x, side_y)
  claim screen.has_ink_at(x + side_x, y + side_y) == screen.has_ink_at(x, y)
  claim screen.has_ink_at(x - side_y, y + side_x) == screen.has_ink_at(x, y)

  along = x * screen.x + y * screen.y
  across = y * screen.x - x * screen.y
  side_along = side_x * screen.x + side_y * screen.y
  side_across = side_y * screen.x - side_x * screen.y
  multiple_keeps_remainder(along, side_along, screen.area())
  multiple_keeps_remainder(across, side_across, screen.area())
}

// Any whole number of steps along a grid and across it ends on a dot, and so gives such a cell.
pub proof fn steps_end_on_dot(screen: Screen, along: Int, across: Int) {
  claim screen.has_dot_at(
    along * screen.x - across * screen.y,
    along * screen.y + across * screen.x,
  )
}

proof fn multiple_keeps_remainder(n: Int, multiple: Int, divisor: Int) {
  require divisor > 0, multiple.floor_mod(divisor) == 0
  claim (n + multiple).floor_mod(divisor) == n.floor_mod(divisor)
  claim (n - multiple).floor_mod(divisor) == n.floor_mod(divisor)
}

// A screen's pixels repeat from one dot to another, and at no other shift.
//
// A shift that repeats them has to end inside a dot. The diagonal of its square repeats them too,
// and ends √2 times as far from a dot's center. That can't go on, unless the distance is zero.
pub proof fn repeats_only_at_dots(screen: Screen, shift: Shift) {
  require screen.repeats_at(shift)
  claim screen.has_dot_at(shift.x, shift.y)
  decreases max(screen.area() * screen.area() - screen.offset(shift).norm(), 0)

  origin = Shift { x: 0, y: 0 }

  // The origin is inked, so the shift ends inside a dot.
  prove screen.has_ink_at(origin.x + shift.x, origin.y + shift.y)
    == screen.has_ink_at(origin.x, origin.y)
  if screen.offset(shift).is_zero() { return }

  diagonal = Shift { x: shift.x - shift.y, y: shift.y + shift.x }
  prove every pixel: Shift {
    screen.has_ink_at(pixel.x + diagonal.x, pixel.y + diagonal.y)
      == screen.has_ink_at(pixel.x, pixel.y)
  } by {
    diagonal_repeats(screen, shift, pixel)
  }

  diagonal_ends_further(screen, shift)
  repeats_only_at_dots(screen, diagonal)
}
