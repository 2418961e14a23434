import ./helpers { drawing }
import ./separations { Format, Shape }

// Reads back the pixels of a film's file.
fn drawing_of(file: [u8]) -> Text {
  width = Int(file.be32(16) else panic("there's a header"))
  height = Int(file.be32(20) else panic("there's a header"))
  lines = gzip.decompress(file[62..file.size - 16], format: :zlib)
  line_size = 1 + width.ceil_div(8)
  expect file[24..29] == [1, 0, 0, 0, 0] and lines.size == height * line_size
  expect lines.chunks(line_size).all(line => line[0] == 0)
  drawing(width, height, (column, row) => {
    (lines[row * line_size + 1 + column / 8] >> (7 - column % 8)) % 2 == 0
  })
}

test "a dot is centered on the picture's top left pixel, and steps go right and up" {
  separation = Separation(Shape(3, 1), Format { maximum: 2 }, [1, 1, 0])
  film = Film(Layout { dpi: 6, width: 15, height: 5 }, separation, Screen { x: 3, y: 1 }, 1, "a")
  expect drawing_of(film.png()) == """
    .#.................#.
    ###...............###
    .#.................#.
    ...##.#...#.######...
    ...#...#.###.#####...
    ....#.###.#..#####...
    ...###.#...#.#####...
    ....#...#.########...
    .#.................#.
    ###...............###
    .#.................#.
    """
}

test "a center that's on a boundary takes the tone to the right and below" {
  separation = Separation(Shape(2, 2), Format { maximum: 1 }, [1, 1, 1, 0])
  film = Film(Layout { dpi: 1, width: 3, height: 3 }, separation, Screen { x: 2, y: 0 }, 1, "a")
  expect drawing_of(film.png()) == ".....\n.....\n..##.\n..##.\n....."
}

test "a large separation is sampled, and not averaged" {
  expect List.filled_by(3, at => under_center(at, 3, 10)) == [1, 5, 8]
  expect under_center(29_999, 30_000, 100_000_000) == 99_998_333
}

test "the file has the resolution, and every pixel of every band" {
  separation = Separation(Shape(2, 2), Format { maximum: 9 }, [1, 3, 5, 7])
  layout = Layout { dpi: 72, width: 41, height: each(184, 185) }
  film = Film(layout, separation, Screen { x: -5, y: 2 }, 2, "red")
  file = film.png()
  expect file[37..].starts_with("pHYs") and file.be32(41) == 2835 and file.be32(45) == 2835
  expect drawing_of(file)
    == drawing(113, layout.height + 72, (column, row) => film.is_black(column, row))
}

// Each quarter of the picture has its own tone, so no band of rows could stand in for another.
test "every row of a film that's six bands tall is in its own place" {
  separation = Separation(Shape(1, 4), Format { maximum: 5 }, [1, 2, 3, 4])
  layout = Layout { dpi: 300, width: 300, height: 1200 }
  film = Film(layout, separation, Screen { x: 10, y: 3 }, 1, "teal")
  saved = drawing_of(film.png())
  expect saved.lines().size == 1500
  for row, line in saved.lines() {
    expect line == drawing(600, 1, (column, _) => film.is_black(column, row))
  }
}
