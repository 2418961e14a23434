// One ink's gray picture, whatever kind of file it came from.

import ./tones { Tone }

const max_pixels = 100_000_000

pub table Problem | message: Str {
  unknown_format  | "isn't a PGM or PNG picture"
  unsupported     | "is an unsupported kind of PNG: save it as 8- or 16-bit gray, without interlacing"
  damaged         | "is damaged"
  colored         | "has colored pixels"
  too_large       | "has over 100 million pixels"
}

pub type Side = Int where 1 <= it <= max_pixels
pub data Shape { width: Side, height: Side }

// Checks the size that a file's header gives.
pub fn Shape.new(width: Int, height: Int) -> Shape {
  claim succeeds == (width >= 1 and height >= 1 and width * height <= 100_000_000)

  if width < 1 or height < 1 { fail Problem.damaged }
  if width > max_pixels / height { fail Problem.too_large }
  Shape { width, height }
}

pub fn Shape.pixel_count(self) -> Int { @width * @height }

pub type Maximum = u16 where it >= 1

// A pixel is a gray sample, and then perhaps one for its opacity. Both run from 0 to `maximum`.
pub data Format { maximum: Maximum, has_alpha: Bool = false }

// In both PGM and PNG, a sample is one byte if it fits, or else two with the high one first.
pub fn Format.sample_size(self) -> Int {
  if @maximum <= 255 { 1 } else { 2 }
}

pub fn Format.pixel_size(self) -> Int {
  @sample_size() * if @has_alpha { 2 } else { 1 }
}

fn Format.sample(self, bytes: [u8], at: Int) -> u32 {
  if @sample_size() == 1 { bytes[at] } else { 256 * u32(bytes[at]) + bytes[at + 1] }
}

// `bytes` has the pixels a row at a time, from the top.
pub type Separation { pub readonly shape: Shape, format: Format, bytes: List<u8> }

pub fn Separation.new(shape: Shape, format: Format, take bytes: List<u8>) -> Separation {
  require bytes.size == shape.pixel_count() * format.pixel_size()

  for sample in bytes.chunks(format.sample_size()) {
    if format.sample(sample, 0) > format.maximum { fail Problem.damaged }
  }

  Separation { shape, format, bytes }
}

pub fn Separation.tone_at(self, column: Int, row: Int) -> Tone {
  require 0 <= column < @shape.width, 0 <= row < @shape.height

  at = (row * @shape.width + column) * @format.pixel_size()
  maximum: u32 = @format.maximum
  darkness = maximum - @format.sample(@bytes, at)
  if not @format.has_alpha { return Tone { ink: darkness, solid: maximum } }

  opacity = @format.sample(@bytes, at + @format.sample_size())
  Tone { ink: darkness * opacity, solid: maximum * maximum }
}
