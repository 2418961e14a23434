expect Shape(10_000, 10_000).pixel_count() == 100_000_000
expect Shape(1, 100_000_001) fails :too_large
expect Shape(Int.max_value(), Int.max_value()) fails :too_large
expect Shape(5, 0) fails :damaged

test "a tone is 1 - value / maximum, times the opacity" {
  narrow = Separation(Shape(1, 2), Format { maximum: 255, has_alpha: true }, [0, 255, 55, 51])
  expect narrow.tone_at(0, 0) == Tone { ink: 65_025, solid: 65_025 }
  expect narrow.tone_at(0, 1) == Tone { ink: 200 * 51, solid: 65_025 }

  wide = Separation(Shape(1, 1), Format { maximum: 65_535, has_alpha: true }, [0, 1, 255, 0])
  expect wide.tone_at(0, 0) == Tone { ink: 65_534 * 65_280, solid: 65_535 * 65_535 }
}
