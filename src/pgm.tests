import ./helpers { tones_of }

test "text pixels may have any blanks and comments between them" {
  file = each(
    "P2\n# a ramp\n3 2\n4\n0 1 2\n3 4 2\n",
    "P2 3 2 4 0 1 2 3 4 2",
    "P2#a\r3#b\n2\r\n04\t0 1 2 # c\n3\u{c}4\u{b}2 # the end",
  )

  expect tones_of(decode(file)) == ["4/4 3/4 2/4", "1/4 0/4 2/4"]
}

test "raw pixels may look like blanks or comments" {
  expect tones_of(decode("P5 3 1 255\n\n# ")) == ["245/255 220/255 223/255"]
  expect tones_of(decode("P5 1 1 255# a comment\nA\n")) == ["190/255"]
}

test "a raw pixel has two bytes if the maximum is over 255" {
  expect tones_of(decode("P5 2 1 256\n\u{1}\0\0\u{1}")) == ["0/256 255/256"]
}

test "both forms give the same tone, for any maximum" (maximum: Maximum, value: u16) {
  raw = if maximum > 255 { copy value.be_bytes()[..] } else { [u8.wrap(value)] }
  written: u16 = if maximum > 255 { value } else { u8.wrap(value) }
  for file in [concat(["P2 1 1 {maximum} {written}"]), concat(["P5 1 1 {maximum} ", raw])] {
    if written > maximum {
      expect decode(file) fails :damaged
    } else {
      expect tones_of(decode(file)) == ["{maximum - written}/{maximum}"]
    }
  }
}

test "a damaged file is refused" {
  file = each(
    "P2",
    "P21 1 1 1",
    "P2 2 1 9 1",
    "P2 1 1 9 1 1",
    "P2 1 1 9 10",
    "P2 1 1 9 -1",
    "P2 1 1 9 1.5",
    "P2 1 1 0 0",
    "P2 1 1 65536 0",
    "P2 0 1 9",
    "P2 1 1 9 99999999999999999999",
    "P5 1 1 255",
    "P5 1 1 255A",
    "P5 2 1 255 A",
    "P5 1 1 255 AB",
    "P5 1 1 65535 A",
    "P5 10000 10000 255 A",
  )

  expect decode(file) fails :damaged
}

expect decode("P5 10001 10000 255 A") fails :too_large
expect decode("P3 1 1 9 1 1 1") fails :unknown_format
