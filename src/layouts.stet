// Where the picture and the crosses go on a job's films. Columns run right and rows run down, from
// a film's top left pixel.

import ./lengths { Dpi, Millimeters, micrometers_per_inch }
import ./separations { Shape }
import ./tones { is_rounded }

const max_film_side = 40_000

pub type Side = Int where 1 <= it <= 30_000

// `width` and `height` are the picture's, in printer pixels.
// At a billion dpi, even a thousandth of a millimeter is too many of those.
pub data Layout { dpi: Dpi, width: Side, height: Side } where dpi < 1_000_000_000

// Returns none if a side of the picture would be out of range.
pub fn fit(shape: Shape, printed_width: Millimeters, dpi: Dpi) -> Layout? {
  claim never panics
  claim every layout: Layout {
    (result == layout)
      == (layout.dpi == dpi
        and is_rounded(layout.width, printed_width.units * dpi, 25_400)
        and is_rounded(layout.height, layout.width * shape.height, shape.width))
  }

  width = try Side.of(try printed_width.units.mul_div(dpi, micrometers_per_inch, :half_up))
  height = try Side.of(try width.mul_div(shape.height, shape.width, :half_up))
  Layout { dpi, width, height }
}

pub fn Layout.margin(self) -> Int {
  claim is_rounded(result, @dpi, 2)

  @dpi.ceil_div(2)
}

pub fn Layout.film_width(self) -> Int { @width + 2 * @margin() }
pub fn Layout.film_height(self) -> Int { @height + 2 * @margin() }

pub fn Layout.is_too_large(self) -> Bool { max(@film_width(), @film_height()) > max_film_side }

pub fn Layout.has_picture_at(self, column: Int, row: Int) -> Bool {
  0 <= column - @margin() < @width and 0 <= row - @margin() < @height
}

// A cross is centered in each corner of the margin. It's a quarter of an inch across, with lines a
// hundredth of an inch thick, or as near to that as the printer can draw one.
pub fn Layout.has_cross_at(self, column: Int, row: Int) -> Bool {
  // The picture's columns and rows keep the four crosses apart.
  claim if result {
    not (0 <= column - @margin() < @width) and not (0 <= row - @margin() < @height)
  }

  margin = @margin()

  // These are in half pixels, from the center of the nearest corner.
  across = (2 * min(column, @film_width() - 1 - column) + 1 - margin).abs()
  down = (2 * min(row, @film_height() - 1 - row) + 1 - margin).abs()
  margin >= 3
    and min(across, down) <= max(margin / 50, 1)
    and max(across, down) <= max(margin / 2, 3)
}
