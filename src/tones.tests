test "a share is rounded exactly, with halves going up" {
  expect Tone { ink: 1, solid: 4 }.share_of(10) == 3
  expect Tone { ink: 1, solid: 20 }.share_of(10) == 1
  expect Tone { ink: 999_999_999, solid: 4_000_000_000 }.share_of(10) == 2
}

test "the finest tones of the widest dots run from bare paper to solid ink" {
  solid: u32 = 65_535 * 65_535
  expect Tone { ink: 0, solid }.share_of(450_000_000) == 0
  expect Tone { ink: solid, solid }.share_of(450_000_000) == 450_000_000
}
