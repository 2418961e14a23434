// One ink's film: its separation on its screen's dots, inside a margin with crosses and a label.

import gzip
import parallel
import ./dots { Dot }
import ./labels { Label }
import ./layouts { Layout }
import ./pictures
import ./screens { Screen }
import ./separations { Separation }
import ./tones { Tone }

// A film can have a billion pixels, so only this many rows are drawn at a time.
const band_height = 256

pub type Film {
  pub readonly layout: Layout,
  pub readonly dot: Dot,
  pub readonly separation: read Separation,
  label: Label,
}
  claim @label.layout == @layout

pub fn Film.new(
  layout: Layout,
  separation: Separation,
  screen: Screen,
  number: Int,
  name: Str,
) -> Film {
  claim result.layout == layout and result.dot.screen == screen
  claim identical(result.separation, separation)

  Film { layout, dot: Dot(screen), separation, label: Label(layout, number, name, screen) }
}

pub fn Film.is_black(self, column: Int, row: Int) -> Bool {
  // The picture is in the layout's place, and its top left pixel is the center of a dot.
  claim every down in 0..@layout.height {
    every right in 0..@layout.width {
      if column == @layout.margin() + right and row == @layout.margin() + down {
        result == @dot.inks(right, -down, @tone_at(right, down))
      }
    }
  }

  if not @layout.has_picture_at(column, row) {
    return @layout.has_cross_at(column, row) or @label.has_ink_at(column, row)
  }

  right = column - @layout.margin()
  down = row - @layout.margin()
  @dot.inks(right, -down, @tone_at(right, down))  // A screen's y runs up.
}

// Films with one layout differ only in their pictures and the labels below them.
pub proof fn films_register(a: Film, b: Film, column: u32, row: u32) {
  require a.layout == b.layout
  claim if a.layout.has_cross_at(column, row) { b.is_black(column, row) }
  claim if row < a.layout.margin() or not (0 <= column - a.layout.margin() < a.layout.width) {
    a.is_black(column, row) == b.is_black(column, row)
  }
}

fn Film.tone_at(self, right: Int, down: Int) -> Tone {
  @separation.tone_at(
    under_center(right, @layout.width, @separation.shape.width),
    under_center(down, @layout.height, @separation.shape.height),
  )
}

// Returns which of `source_count` pixels is under the center of one of `count` that cover them.
fn under_center(at: Int, count: layouts.Side, source_count: separations.Side) -> Int {
  require 0 <= at < count
  claim 2 * result * count <= (2 * at + 1) * source_count < 2 * (result + 1) * count

  (2 * at + 1) * source_count / (2 * count)
}

pub fn Film.png(self) -> List<u8> {
  height = @layout.film_height()
  var packed = List<u8>()
  gzip.Compressor.new(:zlib).compress_to(
    piece => packed.extend(piece),
    add => {
      for top in 0..height by band_height {
        for line in parallel.filled_by(min(band_height, height - top), at => @line(top + at)) {
          add(line)
        }
      }
    },
  )

  pictures.png_file(@layout.film_width(), height, :black_and_white, @layout.dpi, packed)
}

// Returns a row as PNG has it, with no filter, and with a 1 for white from each byte's top bit.
fn Film.line(self, row: Int) -> List<u8> {
  var line: List<u8> = [0]
  for first in 0..@layout.film_width() by 8 {
    var byte: u8 = 0
    for column in first..first + 8 { byte = 2 * byte + u8(not @is_black(column, row)) }
    line.push(byte)
  }

  line
}
