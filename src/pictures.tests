import codec

test "inks darken each other where they overlap" {
  var picture = Picture(2, 1)
  picture.overprint(1, 0, colors.rgb(0, 255, 255))
  picture.overprint(1, 0, colors.rgb(255, 200, 0))
  expect picture.color_at(0, 0) == colors.rgb(255, 255, 255)
  expect picture.color_at(1, 0) == colors.rgb(0, 200, 0)
}

// The expected chunks were made with Python's struct and zlib.
test "a PNG file has the size, the resolution and the rows" {
  var picture = Picture(2, 2)
  picture.overprint(1, 0, colors.rgb(1, 2, 3))
  file = picture.png(600)
  expect codec.hex(file[..8]) == "89504e470d0a1a0a"
  expect codec.hex(file[8..33]) == "0000000d4948445200000002000000020802000000fdd49a73"
  expect codec.hex(file[33..54]) == "000000097048597300005c4600005c460114944341"
  expect codec.hex(file.last_items(12)) == "0000000049454e44ae426082"
  expect gzip.decompress(file[62..file.size - 16], format: :zlib)
    == [0, 255, 255, 255, 1, 2, 3, 0, 255, 255, 255, 255, 255, 255]
}

// Returns how much of a channel's light an ink holds back, from 0 to 1.
fn share_absorbed(channel: u8, alpha: u8) -> F64 {
  (1.0 - F64(channel) / 255.0) * F64(alpha) / 255.0
}

test "an ink darkens the paper in proportion to its opacity" (r: u8, g: u8, b: u8, alpha: u8) {
  var picture = Picture(1, 1)
  picture.overprint(0, 0, colors.rgb(r, g, b).with_alpha(alpha))
  seen = picture.color_at(0, 0)
  for (given, drawn) in [(r, seen.red()), (g, seen.green()), (b, seen.blue())] {
    expect (F64(drawn) - 255.0 * (1.0 - share_absorbed(given, alpha))).abs() < 1.0
  }
}
