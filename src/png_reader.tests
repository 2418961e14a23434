import ./helpers { tones_of }

fn chunk(kind: Str, body: [u8]) -> List<u8> {
  concat([u32(body.size).be_bytes(), kind, body, crc.crc32(0, concat([kind, body])).be_bytes()])
}

fn header(width: u32, height: u32, depth: u8, color_type: u8, interlacing: u8 = 0) -> List<u8> {
  fields: [u8; 5] = [depth, color_type, 0, 0, interlacing]
  chunk("IHDR", concat([width.be_bytes(), height.be_bytes(), fields]))
}

fn pixels(lines: [u8]) -> List<u8> { chunk("IDAT", gzip.compress(lines, format: :zlib)) }

fn png(chunks: [List<u8>]) -> List<u8> {
  concat([png_signature, chunks.join([]), chunk("IEND", [])])
}

fn tones(chunks: [List<u8>]) -> List<Text> { tones_of(decode(png(chunks))) }

test "gray and RGB are read at both depths, with or without alpha" {
  expect tones([header(2, 1, 8, 0), pixels([0, 5, 255])]) == ["250/255 0/255"]
  expect tones([header(1, 1, 8, 2), pixels([0, 5, 5, 5])]) == ["250/255"]
  expect tones([header(1, 1, 8, 4), pixels([0, 5, 2])]) == ["500/65025"]
  expect tones([header(1, 1, 8, 6), pixels([0, 5, 5, 5, 2])]) == ["500/65025"]
  expect tones([header(1, 1, 16, 0), pixels([0, 255, 5])]) == ["250/65535"]
  expect tones([header(1, 1, 16, 2), pixels([0, 255, 5, 255, 5, 255, 5])]) == ["250/65535"]
  expect tones([header(1, 1, 16, 4), pixels([0, 255, 5, 1, 0])]) == ["64000/4294836225"]
  expect tones([header(1, 1, 16, 6), pixels([0, 255, 5, 255, 5, 255, 5, 1, 0])])
    == ["64000/4294836225"]
}

test "each filter is undone" {
  (filter, row) = each(
    (0, [1, 250, 3]),
    (1, [1, 251, 254]),
    (2, [201, 94, 153]),
    (3, [101, 94, 125]),
    (4, [201, 94, 153]),
  )

  var bytes: List<u8> = [1, 250, 3]
  unfilter(edit bytes, u8(filter), above: [200, 100, 150], pixel_size: 1)
  expect bytes.map(byte => Int(byte)) == row[..]
}

// A tie goes to the left, and then to the pixel above.
test paeth {
  10, 20, 19 => 10
  10, 20, 11 => 20
  10, 20, 15 => 15
  0, 30, 20  => 0
  30, 0, 20  => 0
}

test "a transparent color gets no ink" {
  expect tones([header(2, 1, 8, 0), chunk("tRNS", [0, 5]), pixels([0, 5, 6])]) == ["0/255 249/255"]
  expect tones([header(2, 1, 16, 0), chunk("tRNS", [0, 5]), pixels([0, 0, 5, 255, 5])])
    == ["0/65535 250/65535"]
  (blue, tone) = each((5, "0/255"), (6, "250/255"))
  expect tones([header(1, 1, 8, 2), chunk("tRNS", [0, 5, 0, 5, 0, u8(blue)]), pixels([0, 5, 5, 5])])
    == [tone]
}

test "pixels may be split among chunks, and gamma is ignored" {
  packed = gzip.compress([0, 128], format: :zlib)
  expect tones([
    header(1, 1, 8, 0),
    chunk("gAMA", [0, 0, 0xb1, 0x8f]),
    chunk("IDAT", packed[..3]),
    chunk("IDAT", packed[3..]),
  ]) == ["127/255"]
}

test "the least color is refused, even where it's transparent" {
  expect tones([header(2, 1, 8, 2), pixels([0, 5, 5, 5, 4, 5, 5])]) fails :colored
  expect tones([header(1, 1, 16, 2), pixels([0, 9, 5, 9, 5, 9, 6])]) fails :colored
  expect tones([header(1, 1, 8, 6), pixels([0, 5, 6, 5, 0])]) fails :colored
}

test "other kinds of PNG are refused" {
  expect tones([header(1, 1, 4, 0), pixels([0, 0])]) fails :unsupported
  expect tones([header(1, 1, 8, 3), pixels([0, 0])]) fails :unsupported
  expect tones([header(1, 1, 8, 0, interlacing: 1), pixels([0, 0])]) fails :unsupported
  expect tones([header(1, 1, 8, 0), chunk("NEWS", []), pixels([0, 0])]) fails :unsupported
  expect tones([header(10_000, 10_001, 8, 0), pixels([0, 0])]) fails :too_large
}

test "pixels that don't fit the header are refused" {
  expect tones([header(2, 1, 8, 0), pixels([0, 0])]) fails :damaged
  expect tones([header(1, 1, 8, 0), pixels([0, 0, 0])]) fails :damaged
  expect tones([header(1, 1, 8, 0), pixels([5, 0])]) fails :damaged
  expect tones([header(0, 1, 8, 0), pixels([0])]) fails :damaged
  expect tones([header(1, 1, 8, 0)]) fails :damaged
  expect tones([pixels([0, 0])]) fails :damaged
}

test "the pixels' own checksum is checked" {
  var packed = gzip.compress([0, 128], format: :zlib)
  packed[packed.size - 1] ^= 1
  expect tones([header(1, 1, 8, 0), chunk("IDAT", packed)]) fails :damaged
}

test "a file that's cut short or changed at any byte is refused" {
  file = png([header(2, 1, 8, 0), chunk("tEXt", "a\0b"), pixels([0, 5, 255])])
  for at in 0..file.size {
    var changed = copy file
    changed[at] ^= 4
    problem: Problem = if at < png_signature.size { :unknown_format } else { :damaged }
    expect decode(file[..at]) fails e and e == problem
    expect decode(changed) fails f and f == problem
  }
}
