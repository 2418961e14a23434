import ./inks { Ink }
import ./separations { Separation }

// Returns each row's tones, as fractions.
pub fn tones_of(separation: Separation) -> List<Text> {
  List.filled_by(separation.shape.height, row => {
    tones = List.filled_by(separation.shape.width, column => separation.tone_at(column, row))
    tones.map(tone => "{tone.ink}/{tone.solid}").join(" ")
  })
}

// Returns a line for each row, with # for a black pixel.
pub fn drawing(width: Int, height: Int, is_black: fn(Int, Int) -> Bool) -> Text {
  var text = ""
  for row in 0..height {
    if row > 0 { text.push('\n') }
    for column in 0..width {
      text.push(if is_black(column, row) { '#' } else { '.' })
    }
  }

  text
}

// At 254 dpi, a pixel is a tenth of a millimeter.
pub fn ink_of(pixels: F64, angle: F64) -> Ink {
  ink = inks.parse("a:{pixels}e-1mm:{angle}", 254) catch _ { panic("the ink is in range") }
  Ink { ..ink, spacing: pixels }
}
