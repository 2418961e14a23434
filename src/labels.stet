// The line under a film's picture that gives its ink's number, name and step.

import ./layouts { Layout }
import ./lettering
import ./screens { Screen }

// `unit` is how many printer pixels wide each pixel of the lettering is.
pub type Label { pub readonly layout: Layout, columns: List<lettering.Column>, unit: Int }
  where unit >= 1
  claim @unit <= @layout.margin() and @columns.size * @unit <= @layout.width
  claim @columns.size == 0 or lettering.height * @unit + 2 <= @layout.margin()

pub fn Label.new(layout: Layout, number: Int, name: Str, screen: Screen) -> Label {
  // The lettering is from about 1.5 mm to 3.5 mm high, which is as large as will fit.
  smallest = layout.margin().ceil_div(64)
  largest = max(layout.margin() / 24, 1)
  columns = lettering.columns_of(wording(number, name, screen, layout.width / smallest))
  if columns.is_empty() or layout.margin() < lettering.height + 2 {
    return Label { layout, columns: [], unit: 1 }
  }

  Label { layout, columns, unit: min(layout.width / columns.size, largest) }
}

// The label begins under the picture's left edge, and is halfway down the margin.
pub fn Label.has_ink_at(self, column: Int, row: Int) -> Bool {
  claim if result {
    0 <= column - @layout.margin() < @layout.width
      and @layout.margin() + @layout.height < row < 2 * @layout.margin() + @layout.height
  }

  margin = @layout.margin()
  height = lettering.height * @unit
  x = column - margin
  y = row - (margin + @layout.height + (margin - height) / 2)
  0 <= y < height and 0 <= x < @columns.size * @unit and @columns[x / @unit][y / @unit]
}

// Returns as much as fits in `room` columns. Part of a number or a step would read as another one,
// so those are given whole or not at all.
fn wording(number: Int, name: Str, screen: Screen, room: Int) -> Text {
  with_name("{number} ", name, " ({screen.x}, {screen.y})", room)
    else with_name("{number} ", name, "", room)
    else if lettering.width_of("{number}") <= room { "{number}" } else { "" }
}

// Puts as much of `name` as fits between two texts. Returns none if none of it does.
fn with_name(before: Str, name: Str, after: Str, room: Int) -> Text? {
  var shown = "", width = lettering.width_of("{before}{after}")
  for letter in name.chars {
    width += lettering.advance_of(letter)
    if width > room { break }
    shown.push_char(letter)
  }

  if shown.is_empty() { none } else { "{before}{shown}{after}" }
}

// Of two pixels that are the same, or side by side, or corner to corner, one is never in a mark
// while the other is in the picture or another mark.
pub proof fn no_mark_touches(label: Label, column: u32, row: u32, next_column: u32, next_row: u32) {
  require -1 <= Int(next_column) - column <= 1, -1 <= Int(next_row) - row <= 1
  claim if label.has_ink_at(column, row) {
    not label.layout.has_picture_at(next_column, next_row)
      and not label.layout.has_cross_at(next_column, next_row)
  }

  claim if label.layout.has_cross_at(column, row) {
    not label.layout.has_picture_at(next_column, next_row)
  }
}
