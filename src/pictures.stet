// A picture in memory, and its PNG file.

import colors { Color }
import crc
import gzip

pub const png_signature: [u8; 8] = [0x89, 'P', 'N', 'G', '\r', '\n', 0x1a, '\n']

pub type Extent = Int where 1 <= it <= 0x7fff_ffff  // This is PNG's own limit.

// `bytes` has red, green and blue for each pixel, a row at a time from the top.
pub type Picture { pub readonly width: Extent, pub readonly height: Extent, bytes: List<u8> }

// A new picture is white.
pub fn Picture.new(width: Extent, height: Extent) -> Picture {
  Picture { width, height, bytes: List.filled(3 * width * height, u8(255)) }
}

// Prints a transparent ink over one pixel, so it only ever gets darker.
pub fn Picture.overprint(edit self, column: Int, row: Int, ink: Color) {
  at = @offset(column, row)
  for channel, passed in light_through(ink) {
    @bytes[at + channel] = u8(Int(@bytes[at + channel]) * passed / 255)
  }
}

// Returns how much red, green and blue an ink lets through, which is how it looks on white.
pub fn light_through(ink: Color) -> [u8; 3] {
  alpha = ink.alpha()
  [faded(ink.red(), alpha), faded(ink.green(), alpha), faded(ink.blue(), alpha)]
}

fn faded(channel: u8, alpha: u8) -> u8 { u8(255 - (255 - Int(channel)) * alpha / 255) }

pub fn Picture.color_at(self, column: Int, row: Int) -> Color {
  at = @offset(column, row)
  colors.rgb(@bytes[at], @bytes[at + 1], @bytes[at + 2])
}

fn Picture.offset(self, column: Int, row: Int) -> Int {
  require 0 <= column < @width, 0 <= row < @height

  3 * (row * @width + column)
}

pub fn Picture.png(self, dpi: Int) -> List<u8> {
  var lines = List<u8>()
  for row in @bytes.chunks(3 * @width) {
    lines.push(0)  // The row isn't filtered.
    lines.extend(row)
  }

  png_file(@width, @height, :rgb, dpi, gzip.compress(lines, format: :zlib))
}

pub table PixelKind | depth: u8 | color_type: u8 {
  rgb               | 8         | 2
  black_and_white   | 1         | 0
}

// The file records `dpi`, so that it prints at its true size, unless that's more than PNG can hold.
pub fn png_file(
  width: Extent,
  height: Extent,
  kind: PixelKind,
  dpi: Int,
  packed_lines: [u8],
) -> List<u8> {
  var file = copy png_signature[..]
  format: [u8; 5] = [kind.depth, kind.color_type, 0, 0, 0]
  add_chunk(edit file, "IHDR", concat([u32(width).be_bytes(), u32(height).be_bytes(), format]))

  if (F64(dpi) / 0.0254).round().to_int(low: 1, high: 0x7fff_ffff) is some(per_meter) {
    density = u32(per_meter).be_bytes()
    in_meters: [u8; 1] = [1]
    add_chunk(edit file, "pHYs", concat([density, density, in_meters]))
  }

  add_chunk(edit file, "IDAT", packed_lines)
  add_chunk(edit file, "IEND", [])
  file
}

fn add_chunk(edit file: List<u8>, kind: Str, body: [u8]) {
  file.put_be32(u32(body.size))
  file.extend(kind)
  file.extend(body)
  file.put_be32(crc.crc32(crc.crc32(0, kind), body))
}
