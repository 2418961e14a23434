// Reads a separation from a PNG file.

import crc
import cursor
import gzip
import ./pictures { png_signature }
import ./separations { Format, Problem, Separation, Shape }

data Chunk { kind: [u8], body: [u8] }

// `format` is that of the separation, which keeps just one of red, green and blue.
data Header { shape: Shape, format: Format, is_rgb: Bool }

// These sizes are in bytes. A line is a row of pixels, after a byte that names its filter.
fn Header.color_size(self) -> Int {
  @format.sample_size() * if @is_rgb { 3 } else { 1 }
}

fn Header.pixel_size(self) -> Int { @color_size() + @format.pixel_size() - @format.sample_size() }
fn Header.line_size(self) -> Int { 1 + @shape.width * @pixel_size() }

pub fn decode(file: [u8]) -> Separation {
  var rest = cursor.new(file.strip_prefix(png_signature) else fail Problem.unknown_format)
  var chunk = next_chunk(edit rest)
  header = header_of(chunk)

  var packed = List<u8>(), clear_color = List<u8>()
  while chunk.kind != "IEND".bytes {
    chunk = next_chunk(edit rest)
    match chunk.kind.utf8_lossy() {
      "IDAT" => packed.extend(chunk.body)
      "tRNS" if not header.format.has_alpha => clear_color = clear_color_of(chunk.body, header)
      "PLTE" | "IEND" => {}
      "IHDR" => fail Problem.damaged
      // A capital marks a chunk that the picture can't be shown without.
      else => if chunk.kind[0] is 'A'..='Z' { fail Problem.unsupported }
    }
  }

  size = header.shape.height * header.line_size()
  lines = gzip.decompress(packed, max_output: size, format: :zlib) catch _ { fail Problem.damaged }

  if lines.size != size { fail Problem.damaged }

  var bytes = List<u8>(), above = List.filled(header.line_size() - 1, u8(0))
  for line in lines.chunks(header.line_size()) {
    var row = copy line[1..]
    unfilter(edit row, line[0], above, header.pixel_size())
    add_grays(edit bytes, row, header, clear_color)
    above = row
  }

  Separation(header.shape, header.format, bytes)
}

fn next_chunk(edit rest: cursor.Cursor) -> Chunk {
  {
    size = rest.be32()
    kind = rest.bytes(4)
    body = rest.bytes(size)
    if rest.be32() != crc.crc32(crc.crc32(0, kind), body) { fail Problem.damaged }
    Chunk { kind, body }
  } catch cursor.Error(_) {
    fail Problem.damaged
  }
}

fn header_of(chunk: Chunk) -> Header {
  if chunk.kind != "IHDR".bytes { fail Problem.damaged }
  width = chunk.body.be32(0) else fail Problem.damaged
  height = chunk.body.be32(4) else fail Problem.damaged
  [depth, color_type, compression, filtering, interlacing] =
    chunk.body[8..] else fail Problem.damaged

  if depth is not 8 | 16 or color_type is not 0 | 2 | 4 | 6 { fail Problem.unsupported }
  if compression != 0 or filtering != 0 or interlacing != 0 { fail Problem.unsupported }

  Header {
    shape: Shape(width, height),
    format: Format {
      maximum: if depth == 8 { 255 } else { 65_535 },
      has_alpha: color_type is 4 | 6,
    },
    is_rgb: color_type is 2 | 6,
  }
}

// A picture with no alpha may name one color as transparent. Its samples always have two bytes, and
// this returns them as they'd be in a pixel.
fn clear_color_of(body: [u8], header: Header) -> List<u8> {
  if body.size != if header.is_rgb { 6 } else { 2 } { fail Problem.damaged }

  var color = List<u8>()
  for sample in body.chunks(2) { color.extend(sample.last_items(header.format.sample_size())) }
  color
}

// Each byte is stored as its difference from a guess, which is made from the pixels before it.
fn unfilter(edit row: [u8], filter: u8, above: [u8], pixel_size: Int) {
  match filter {
    0 => {}
    1 => add_guesses(edit row, above, pixel_size, (left, _, _) => left)
    2 => add_guesses(edit row, above, pixel_size, (_, up, _) => up)
    3 => add_guesses(edit row, above, pixel_size, (left, up, _) => u8((Int(left) + up) / 2))
    4 => add_guesses(edit row, above, pixel_size, paeth)
    else => fail Problem.damaged
  }
}

// `guess` gets the same byte of the pixels to the left, above, and in the corner between those.
fn add_guesses(edit row: [u8], above: [u8], pixel_size: Int, guess: fn(u8, u8, u8) -> u8) {
  require 1 <= pixel_size <= row.size, above.size == row.size

  for at in 0..pixel_size { row[at] = row[at] +% guess(0, above[at], 0) }
  for at in pixel_size..row.size {
    row[at] = row[at] +% guess(row[at - pixel_size], above[at], above[at - pixel_size])
  }
}

fn paeth(left: u8, above: u8, corner: u8) -> u8 {
  estimate = Int(left) + above - corner
  to_left = (estimate - left).abs()
  to_above = (estimate - above).abs()
  to_corner = (estimate - corner).abs()
  if to_left <= min(to_above, to_corner) { return left }
  if to_above <= to_corner { above } else { corner }
}

fn add_grays(edit bytes: List<u8>, row: [u8], header: Header, clear_color: [u8]) {
  if not header.is_rgb and clear_color.is_empty() { return bytes.extend(row) }

  sample_size = header.format.sample_size()
  color_size = header.color_size()
  for pixel in row.chunks(header.pixel_size()) {
    for at in sample_size..color_size {
      if pixel[at] != pixel[at - sample_size] { fail Problem.colored }
    }

    is_clear = pixel[..color_size] == clear_color
    for byte in pixel[color_size - sample_size..] {
      bytes.push(if is_clear { 0xff } else { byte })
    }
  }
}
