// Reads a separation from a PGM file, whose pixels are text (P2) or bytes (P5).

import ./separations { Format, Maximum, Problem, Separation, Shape }

const blank = ascii_set(" \t\n\r\u{b}\u{c}")
const digits = ascii_set("0123456789")
const line_end = ascii_set("\n\r")

pub fn is_pgm(file: [u8]) -> Bool { file.starts_with("P2") or file.starts_with("P5") }

pub fn decode(file: [u8]) -> Separation {
  if not is_pgm(file) { fail Problem.unknown_format }

  var reader = Reader { rest: file[2..] }
  width = reader.number()
  shape = Shape(width, reader.number())
  format = Format { maximum: Maximum.of(reader.number()) else fail Problem.damaged }
  bytes = if file[1] == '2' {
    reader.text_pixels(shape, format)
  } else {
    reader.raw_pixels(shape, format)
  }

  while reader.skip_separator() {}
  if not reader.rest.is_empty() { fail Problem.damaged }
  Separation(shape, format, bytes)
}

type Reader { rest: [u8] }

fn Reader.text_pixels(edit self, shape: Shape, format: Format) -> List<u8> {
  var bytes = List<u8>()
  for _ in 0..shape.pixel_count() {
    value = @number()
    if value > format.maximum { fail Problem.damaged }
    if format.sample_size() == 1 { bytes.push(u8(value)) } else { bytes.put_be16(u16(value)) }
  }

  bytes
}

fn Reader.raw_pixels(edit self, shape: Shape, format: Format) -> List<u8> {
  // Only one separator ends the header, since the first pixel may look like another.
  if not @skip_separator() { fail Problem.damaged }

  size = shape.pixel_count() * format.pixel_size()
  bytes = @rest.slice(0, size) else fail Problem.damaged
  @rest = @rest[size..]
  copy bytes
}

// Reads one separator or more, and then a number.
fn Reader.number(edit self) -> Int {
  if not @skip_separator() { fail Problem.damaged }
  while @skip_separator() {}

  end = @rest.skip(0, digits)
  number = @rest[..end].to_int() else fail Problem.damaged
  @rest = @rest[end..]
  number
}

// Skips one blank, or one comment with its line's end. Returns false if neither is next.
fn Reader.skip_separator(edit self) -> Bool {
  first = @rest.first() else return false
  if first == '#' {
    @rest = if @rest.find_in(line_end) is some(end) { @rest[end + 1..] } else { [] }
  } else if blank.has(first) {
    @rest = @rest[1..]
  } else {
    return false
  }

  true
}
