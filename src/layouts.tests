import ./helpers { drawing }

fn picture_size(width: Int, height: Int, printed_width: Millimeters, dpi: Dpi) -> (Int, Int) {
  layout = fit(Shape { width, height }, printed_width, dpi)
  (layout.width, layout.height)
}

test picture_size {
  4, 2, 25.4, 300            => (300, 150)
  2, 3, 40, 300              => (472, 708)
  2, 1, 10.05, 254           => (101, 51)
  2, 1, 10.049, 254          => (100, 50)
  2, 1, 0.05, 254            => (1, 1)
  2, 1, 0.049, 254           => fails :picture_out_of_range
  3, 1, 0.1, 254             => fails :picture_out_of_range
  1, 1, -1, 254              => fails :picture_out_of_range
  1, 1, 3000.049, 254        => (30_000, 30_000)
  2, 1, 3000.05, 254         => fails :picture_out_of_range
  1, 30_001, 0.1, 254        => fails :picture_out_of_range
  1, 1, 100, Int.max_value() => fails :picture_out_of_range
}

expect Layout { dpi: 301, width: 10, height: 20 }.film_width() == 312
expect Layout { dpi: 300, width: 10, height: 20 }.film_height() == 320

fn film_size(width: Int, height: Int, printed_width: Millimeters, dpi: Dpi) -> (Int, Int) {
  layout = fit(Shape { width, height }, printed_width, dpi)
  (layout.film_width(), layout.film_height())
}

// Each of these pictures is printed at its own number of pixels, apart from the last.
test film_size {
  30_000, 30_000, 76.2, 10_000   => (40_000, 40_000)
  29_998, 29_998, 76.187, 10_001 => (40_000, 40_000)
  29_999, 1, 76.19, 10_001       => fails :film_too_large
  1, 29_999, 0.003, 10_001       => fails :film_too_large
  2, 2, 0.001, 39_998            => (40_000, 40_000)
  2, 2, 0.001, 39_999            => fails :film_too_large
  1, 1, 100, 39_999              => fails :picture_out_of_range
}

test "each corner of the margin has a cross" {
  layout = Layout { dpi: 10, width: 2, height: 1 }
  expect drawing(
    12,
    11,
    (column, row) => layout.has_cross_at(column, row) or layout.has_picture_at(column, row),
  ) == """
    ............
    ..#......#..
    .###....###.
    ..#......#..
    ............
    .....##.....
    ............
    ..#......#..
    .###....###.
    ..#......#..
    ............
    """
}

test "at 600 dpi a cross is 150 pixels across, and its lines are 6 thick" {
  layout = Layout { dpi: 600, width: 1, height: 1 }
  rows = drawing(300, 300, (column, row) => layout.has_cross_at(column, row)).lines()
  expect rows.count(row => row.count("#") == 150) == 6
  expect rows.count(row => row.count("#") == 6) == 144
}
