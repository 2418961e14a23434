import ./beats
import ./grids

const white = colors.rgb(255, 255, 255)

// At 254 dpi, a pixel is a tenth of a millimeter.
fn plan_for(words: [Str], limit: beats.Millimeters, set_count: Int) -> Plan {
  plans.make(plans.Request {
    inks: words.map(word => inks.parse(word, 254)),
    test: beats.Test { dpi: 254, limit, order: 2 },
    tolerance: grids.Tolerance { percent: 20.0, degrees: 12.0 },
    set_count,
    grid_count: 9,
    search_time: 1m,
  })
}

test "the overlap repeats at the common cell, with angles that turn counterclockwise" {
  plan = plan_for(["a:0.632mm:18.4:#00ffff", "b:0.632mm:71.6:#ffff00"], 9, 1)
  expect plan.recommended[0].approved.set == [Screen { x: 6, y: 2 }, Screen { x: 2, y: 6 }]

  // The square is 200 pixels wide, from (8, 22). The common cell's step is (10, 10).
  picture = draw(plan)
  expect picture.color_at(8, 42) == colors.rgb(0, 255, 0)
  expect picture.color_at(8 + 6, 42 - 2) == colors.rgb(0, 255, 255)
  expect picture.color_at(8 + 2, 42 - 6) == colors.rgb(255, 255, 0)
  expect picture.color_at(8 + 3, 42) == white
  for row in 32..222 {
    for column in 8..198 {
      expect picture.color_at(column + 10, row - 10) == picture.color_at(column, row)
    }
  }
}

test "there's a panel for each of the first five sets, and for a rejected one" {
  plan = plan_for(["a:0.5mm:0", "b:0.51mm:11"], 2, 9)
  expect plan.recommended.size > 5
  expect panels_of(plan).map(panel => panel.label)
    == ["SET 1", "SET 2", "SET 3", "SET 4", "SET 5", "REJECTED"]
  expect (draw(plan).width, draw(plan).height) == (424, 758)
  for panel in panels_of(plan) {
    expect panel.label.bytes.all(letter => letter == ' ' or glyph(letter).has('#'))
  }
}

test "an ink's color is the given one, or its name's, or a spare one that shows on white" {
  words = ["teal:1mm:0:red", "Teal:1mm:0", "shadow:1mm:0", "white:1mm:0"]
  expect colors_of(words.map(word => inks.parse(word, 254)))
    == [colors.rgb(255, 0, 0), colors.rgb(0, 128, 128), spare_colors[2], spare_colors[3]]
}
