// What the tests of several modules share.

import ./beats { Beat, Test }
import ./grids { Tolerance }
import ./inks { Ink, Spacing }
import ./lengths { Dpi, Millimeters }
import ./plans { Request }
import ./screens { Screen }
import ./separations { Separation }
import ./sums { Order, Weight }

// Unless a test says otherwise, it's on this printer, where a pixel is a tenth of a millimeter.
const handy_dpi = 254

pub type Within<reach> = Int where -reach <= it <= reach

// A step that's short enough for a slow model. Each test says how far it may go each way.
pub data ShortStep<reach> { x: Within<reach>, y: Within<reach> } where x != 0 or y != 0

pub fn ShortStep.screen(self) -> Screen { Screen { x: @x, y: @y } }

pub fn set_of(steps: [(Int, Int)]) -> List<Screen> { steps.map(((x, y)) => Screen { x, y }) }

pub fn sum_of(pairs: [(Int, Int)]) -> List<Weight> {
  pairs.map(((along, across)) => Weight { along, across })
}

pub fn limit_of(limit: Millimeters, order: Order) -> Test { Test { dpi: handy_dpi, limit, order } }

pub fn pixels_in_mm(pixels: Int) -> Millimeters { Millimeters.units(100 * pixels) }

// This rounds down to a micrometer.
pub fn period_in_mm(beat: Beat) -> Millimeters {
  Millimeters.units((100.0 * beat.period()).to_int() else panic("a period is finite"))
}

// Returns each row's tones, as fractions.
pub fn tones_of(separation: Separation) -> List<Text> {
  List.filled_by(separation.shape.height, row => {
    tones = List.filled_by(separation.shape.width, column => separation.tone_at(column, row))
    tones.map(tone => "{tone.ink}/{tone.solid}").join(" ")
  })
}

// Returns a line for each row, with # for a black pixel.
pub fn drawing(width: Int, height: Int, is_black: fn(Int, Int) -> Bool) -> Text {
  var text = ""
  for row in 0..height {
    if row > 0 { text.push('\n') }
    for column in 0..width {
      text.push(if is_black(column, row) { '#' } else { '.' })
    }
  }

  text
}

// The spacing is exactly `pixels`. Going through `inks.parse` would make 30 into
// 30.000000000000004.
pub fn ink_of(pixels: F64, angle: F64) -> Ink {
  micrometers = lengths.exact_value("{pixels}").times(100)
  Ink { name: "a", spacing: Spacing { pixels, micrometers }, angle }
}

pub fn inks_of(words: [Str], dpi: Dpi = handy_dpi) -> List<Ink> {
  words.map(word => inks.parse(word, dpi))
}

pub fn request_for(
  wanted: [Ink],
  test: Test,
  percent: F64 = 10.0,
  degrees: F64 = 5.0,
  set_count: Int = 1,
  grid_count: Int = 9,
  search_time: Duration = 1m,
) -> Request {
  tolerance = Tolerance { percent, degrees }
  Request { inks: wanted, test, tolerance, set_count, grid_count, search_time }
}
