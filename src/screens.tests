fn picture(screen: Screen, width: Int, height: Int) -> List<Text> {
  var rows = List<Text>()
  for y in reverse 0..height {
    var row = ""
    for x in 0..width {
      row.push(if screen.is_inked(x, y) { '#' } else { '.' })
    }

    rows.push(row)
  }

  rows
}

expect Screen { x: 3, y: -4 }.area() == 25
expect Screen { x: 3, y: -4 }.spacing() == 5.0

test "a screen of 4 right and 1 up has dots that climb to the right" {
  expect picture(Screen { x: 4, y: 1 }, 10, 4).join("\n") == """
    #......###
    ...###.###
    ##.###.###
    ##.###....
    """
}

test "the pattern repeats at each step" (screen: Screen, x: i32, y: i32) {
  expect screen.is_inked(x + screen.x, y + screen.y) == screen.is_inked(x, y)
  expect screen.is_inked(x - screen.y, y + screen.x) == screen.is_inked(x, y)
}

test "the tint is about 40%" {
  inked = picture(Screen { x: 100, y: 0 }, 100, 100).sum(row => row.count("#"))
  expect 3900 <= inked <= 4000
}

test "a pixel that's exactly on a dot's rim gets ink" {
  expect picture(Screen { x: 4, y: 0 }, 4, 4) == ["##.#", "....", "##.#", "##.#"]
}

test "the widest screen has paper between its dots" {
  screen = Screen { x: max_step, y: max_step }
  expect screen.is_inked(max_step, max_step) and not screen.is_inked(0, max_step)
}
