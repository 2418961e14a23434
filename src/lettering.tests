import ./helpers { drawing }

test "small letters are drawn as capitals, and unusual ones as question marks" {
  columns = columns_of("1 Ré")
  expect columns == columns_of("1 r?")
  expect drawing(columns.size, height, (x, y) => columns[x][y]) == """
    .#.....####...###.
    ##.....#...#.#...#
    .#.....#...#.....#
    .#.....####.....#.
    .#.....#.#.....#..
    .#.....#..#.......
    ###....#...#...#..
    """
}

test "each letter has a shape of its own, in seven rows of one width" {
  letters = "0123456789ABCDEFGHIJKLMNOPQRSTUVWXYZ (),.'-+_/#%&?".char_list()
  expect Set.of(letters.map(letter => "{glyph(letter)}")).size == letters.size
  for letter in letters {
    widths = glyph(letter).split(' ').map(row => row.size + 1)
    expect widths == List.filled(height, advance_of(letter))
  }
}
