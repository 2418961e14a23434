test "a label that's too long loses the end of its name, then its step, and then its number" {
  wordings = [
    "12 red (10, -3)", "12 re (10, -3)", "12 r (10, -3)", "12 red", "12 re", "12 r", "12", "",
  ]
  screen = Screen { x: 10, y: -3 }
  for at in 0..wordings.size - 1 {
    room = lettering.width_of(wordings[at])
    expect wording(12, "red", screen, room) == wordings[at]
    expect wording(12, "red", screen, room - 1) == wordings[at + 1]
  }
}

test "the lettering shrinks before anything is cut" {
  whole = lettering.columns_of("1 teal (10, 3)")
  (width, unit, is_whole) =
    each((7016, 12, true), (5 * whole.size, 5, true), (5 * whole.size - 1, 5, false))
  label = Label(Layout { dpi: 600, width, height: 9 }, 1, "teal", Screen { x: 10, y: 3 })
  expect label.unit == unit and (label.columns == whole) == is_whole
}

test "there's a label from 17 dpi up, with a blank row above it" {
  screen = Screen { x: 2, y: 0 }
  expect Label(Layout { dpi: 16, width: 99, height: 1 }, 1, "a", screen).columns.is_empty()

  // The stem of the 1 is in its second column.
  label = Label(Layout { dpi: 17, width: 99, height: 1 }, 1, "a", screen)
  for row in 0..19 { expect label.has_ink_at(10, row) == (11 <= row < 18) }
}
