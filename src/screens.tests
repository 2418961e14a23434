import ./helpers { drawing }

// Draws the screen with its (0, 0) at the bottom left.
fn tint_of(screen: Screen, width: Int, height: Int) -> Text {
  drawing(width, height, (column, row) => screen.is_inked(column, height - 1 - row))
}

expect Screen { x: 3, y: -4 }.area() == 25
expect Screen { x: 3, y: -4 }.spacing() == 5.0

test "a screen of 4 right and 1 up has dots that climb to the right" {
  expect tint_of(Screen { x: 4, y: 1 }, 10, 4) == """
    #......###
    ...###.###
    ##.###.###
    ##.###....
    """
}

test "the pattern repeats at each step" (screen: Screen, x: i32, y: i32) {
  expect screen.is_inked(x + screen.x, y + screen.y) == screen.is_inked(x, y)
  expect screen.is_inked(x - screen.y, y + screen.x) == screen.is_inked(x, y)
}

test "the tint is about 40%" {
  inked = tint_of(Screen { x: 100, y: 0 }, 100, 100).count("#")
  expect 3900 <= inked <= 4000
}

test "a pixel that's exactly on a dot's rim gets ink" {
  expect tint_of(Screen { x: 4, y: 0 }, 4, 4) == "##.#\n....\n##.#\n##.#"
}

test "the widest screen has paper between its dots" {
  screen = Screen { x: max_step, y: max_step }
  expect screen.is_inked(max_step, max_step) and not screen.is_inked(0, max_step)
}
