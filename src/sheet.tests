import ./helpers { drawing, inks_of, limit_of, request_for }
import ./lengths { Millimeters }

const white = colors.rgb(255, 255, 255)

fn plan_for(words: [Str], limit: Millimeters, set_count: Int) -> Plan {
  rule = limit_of(limit, 2)
  plans.make(request_for(inks_of(words), rule, percent: 20.0, degrees: 12.0, set_count: set_count))
}

test "the overlap repeats at the common cell, with angles that turn counterclockwise" {
  plan = plan_for(["a:0.632mm:18.4:#00ffff", "b:0.632mm:71.6:#ffff00"], 9, 1)
  expect plan.recommended[0].approved.set == [Screen { x: 6, y: 2 }, Screen { x: 2, y: 6 }]

  // The square is 200 pixels wide, from (8, 22). The common cell's step is (10, 10).
  picture = draw(plan)
  expect picture.color_at(8, 42) == colors.rgb(0, 255, 0)
  expect picture.color_at(8 + 6, 42 - 2) == colors.rgb(0, 255, 255)
  expect picture.color_at(8 + 2, 42 - 6) == colors.rgb(255, 255, 0)
  expect picture.color_at(8 + 3, 42) == white
  for row in 32..222 {
    for column in 8..198 {
      expect picture.color_at(column + 10, row - 10) == picture.color_at(column, row)
    }
  }
}

test "there's a panel for each of the first five sets, and for a rejected one" {
  plan = plan_for(["a:0.5mm:0", "b:0.51mm:11"], 2, 9)
  expect plan.recommended.size > 5
  expect panels_of(plan).map(panel => panel.label)
    == ["SET 1", "SET 2", "SET 3", "SET 4", "SET 5", "REJECTED"]
  expect (draw(plan).width, draw(plan).height) == (424, 758)
  for panel in panels_of(plan) {
    expect panel.label.bytes.all(letter => letter == ' ' or glyph(letter).has('#'))
  }
}

// Each of these inks blocks one of red, green and blue, and lets the other two through.
const one_channel_each: [Str; 3] = [
  "a:0.5mm:0:#00ffff", "b:0.51mm:11:#ff00ff", "c:0.5mm:45:#ffff00",
]

fn channel_of(is_inked: Bool) -> u8 {
  if is_inked { 0 } else { 255 }
}

test "each panel has its own set in its square, and each ink alone in its own swatch" {
  plan = plan_for(one_channel_each, 2, 5)
  rejected = plan.rejected else panic("the nearest grids of a and b make bands")
  sets = plan.recommended.map(ranked => ranked.approved.set) + [rejected]
  expect Set.of(sets).size == 6

  // The squares are 200 pixels wide. Each has a strip below it, which is 24 high.
  picture = draw(plan)
  corners = [(8, 22), (216, 22), (8, 272), (216, 272), (8, 522), (216, 522)]
  for at, set in sets {
    (left, top) = corners[at]
    for row in 0..200 {
      for column in 0..200 {
        expect picture.color_at(left + column, top + row) == colors.rgb(
          channel_of(set[0].is_inked(column, -row)),
          channel_of(set[1].is_inked(column, -row)),
          channel_of(set[2].is_inked(column, -row)),
        )
      }
    }

    for ink, (start, end) in [(0, 66), (66, 133), (133, 200)] {
      color = plan.request.inks[ink].color else panic("each ink was given a color")
      for row in 0..24 {
        for column in 0..end - start {
          expect picture.color_at(left + start + column, top + 204 + row)
            == if set[ink].is_inked(column, -row) { color } else { white }
        }
      }
    }
  }
}

// Reads the label whose top left is at (left, top), in a picture whose unit is two pixels.
fn label_at(picture: Picture, left: Int, top: Int) -> Text {
  drawing(31, 5, (column, row) => picture.color_at(left + 2 * column, top + 2 * row) != white)
}

test "each panel's own label is drawn above it" {
  picture = draw(plan_for(one_channel_each, 2, 2))
  expect label_at(picture, 8, 8) == """
    .##.###.###......#.............
    #...#....#......##.............
    .#..##...#.......#.............
    ..#.#....#.......#.............
    ##..###..#......###............
    """
  expect label_at(picture, 216, 8) == """
    .##.###.###.....###............
    #...#....#........#............
    .#..##...#......###............
    ..#.#....#......#..............
    ##..###..#......###............
    """
  expect label_at(picture, 8, 258) == """
    ##..###...#.###..##.###.###.##.
    #.#.#.....#.#...#....#..#...#.#
    ##..##....#.##..#....#..##..#.#
    #.#.#...#.#.#...#....#..#...#.#
    #.#.###..#..###..##..#..###.##.
    """
}

test "a patch is 36 of the widest dots across, but from 200 to 2,000 pixels" {
  (spacing, patch) = each(("0.3mm", 200), ("2.5mm", 900), ("9mm", 2000))
  picture = draw(plan_for(["a:0.3mm:0", "b:{spacing}:45"], 999, 1))
  expect picture.width == patch * 108 / 100
}

test "process inks have their own colors, and spare ones are used again after six" {
  words = [
    "cyan:1mm:0", "MAGENTA:1mm:0", "yellow:1mm:0", "d:1mm:0", "e:1mm:0", "f:1mm:0", "g:1mm:0",
  ]
  expect colors_of(inks_of(words))
    == [colors.rgb(0, 174, 239), colors.rgb(236, 0, 140), colors.rgb(255, 230, 0)]
      + spare_colors[3..]
      + [spare_colors[0]]
}

test "an ink's color is the given one, or its name's, or a spare one that shows on white" {
  words = ["teal:1mm:0:red", "Teal:1mm:0", "shadow:1mm:0", "white:1mm:0"]
  expect colors_of(inks_of(words))
    == [colors.rgb(255, 0, 0), colors.rgb(0, 128, 128), spare_colors[2], spare_colors[3]]
}

test "a color that's partly or wholly transparent isn't drawn at full strength" {
  picture = draw(plan_for(["transparent:0.5mm:0", "b:0.5mm:45:#ff000033"], 9, 1))

  // Each swatch has a dot at its top left.
  expect picture.color_at(8, 226) == spare_colors[0]
  expect picture.color_at(108, 226) == colors.rgb(255, 204, 204)
}
