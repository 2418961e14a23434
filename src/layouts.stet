// Where the picture and the crosses go on a job's films. Columns run right and rows run down, from
// a film's top left pixel.

import ./lengths { Dpi, Millimeters, micrometers_per_inch }
import ./separations { Shape }
import ./tones { is_rounded }

const max_film_side = 40_000

pub type Side = Int where 1 <= it <= 30_000

// `width` and `height` are the picture's, in printer pixels.
// At a billion dpi, even a thousandth of a millimeter is too many of those.
pub data Layout { dpi: Dpi, width: Side, height: Side } where dpi < 1_000_000_000

pub table Problem      | message: Str {
  picture_out_of_range | "at this --width and --dpi, a side of the picture would be under 1 or over 30,000 pixels"
  film_too_large       | "at this --dpi, a side of the film would be over 40,000 pixels, with its margins"
}

pub fn fit(shape: Shape, printed_width: Millimeters, dpi: Dpi) -> Layout {
  claim never panics
  claim if succeeds { result.scales(shape, printed_width, dpi) }
  claim every layout: Layout {
    if layout.scales(shape, printed_width, dpi) {
      if layout.film_width() <= 40_000 and layout.film_height() <= 40_000 {
        succeeds and result == layout
      } else {
        fails Problem.film_too_large
      }
    }
  }

  width = side_of(printed_width.units, dpi, micrometers_per_inch)
  layout = Layout { dpi, width, height: side_of(width, shape.height, shape.width) }
  if max(layout.film_width(), layout.film_height()) > max_film_side { fail Problem.film_too_large }
  layout
}

// Whether this is the picture at that width and resolution, with each side rounded exactly.
spec fn Layout.scales(self, shape: Shape, printed_width: Millimeters, dpi: Dpi) -> Bool {
  @dpi == dpi
    and is_rounded(@width, printed_width.units * dpi, 25_400)
    and is_rounded(@height, @width * shape.height, shape.width)
}

// Returns `length * times / per`, rounded.
fn side_of(length: Int, times: Int, per: Int) -> Side {
  pixels = length.mul_div(times, per, :half_up) else fail Problem.picture_out_of_range
  Side.of(pixels) else fail Problem.picture_out_of_range
}

pub fn Layout.margin(self) -> Int {
  claim is_rounded(result, @dpi, 2)

  @dpi.ceil_div(2)
}

pub fn Layout.film_width(self) -> Int { @width + 2 * @margin() }
pub fn Layout.film_height(self) -> Int { @height + 2 * @margin() }

pub fn Layout.has_picture_at(self, column: Int, row: Int) -> Bool {
  0 <= column - @margin() < @width and 0 <= row - @margin() < @height
}

// A cross is centered in each corner of the margin. It's a quarter of an inch across, with lines a
// hundredth of an inch thick, or as near to that as the printer can draw one.
pub fn Layout.has_cross_at(self, column: Int, row: Int) -> Bool {
  // The picture's columns and rows keep the four crosses apart.
  claim if result {
    not (0 <= column - @margin() < @width) and not (0 <= row - @margin() < @height)
  }

  margin = @margin()

  // These are in half pixels, from the center of the nearest corner.
  across = (2 * min(column, @film_width() - 1 - column) + 1 - margin).abs()
  down = (2 * min(row, @film_height() - 1 - row) + 1 - margin).abs()
  margin >= 3
    and min(across, down) <= max(margin / 50, 1)
    and max(across, down) <= max(margin / 2, 3)
}
