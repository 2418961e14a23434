// How a screen's dots grow as the tone darkens. Every pixel belongs to its nearest dot, and every
// dot inks its pixels in the same order, from the center out.

import ./screens { Screen, max_step }
import ./tones { Tone }

// The widest dots have hundreds of millions of pixels, so each is kept in four bytes.
pub type Distance = i16 where -max_step <= it <= max_step

// Where a pixel is from its dot's center.
pub data Offset { x: Distance, y: Distance }

// Returns the square of the distance from the center.
fn Offset.norm(self) -> Int { Int(@x) * @x + Int(@y) * @y }

// Orders pixels by nearness to the center, then from the bottom, and then from the left.
fn Offset.key(self) -> Int {
  span = 2 * max_step + 1
  (@norm() * span + @y) * span + @x
}

// `pixels` has each of one dot's pixels once, in the order that they're inked.
pub type Dot { pub readonly screen: Screen, pixels: List<Offset> }
  where pixels.size == screen.area()

pub fn Dot.new(screen: Screen) -> Dot {
  reach = (screen.x.abs() + screen.y.abs()) / 2
  var pixels = List<Offset>()
  for y in -reach..reach + 1 {
    for x in -reach..reach + 1 {
      if is_in_first_dot(screen, x, y) { pixels.push(Offset { x: i16(x), y: i16(y) }) }
    }
  }

  pixels.sort_by_int(pixel => pixel.key())
  Dot { screen, pixels }
}

// Returns whether the pixel at (x, y) is among the first of its dot's that `tone` has a share of.
pub fn Dot.inks(self, x: Int, y: Int, tone: Tone) -> Bool {
  share = tone.share_of(@pixels.size)
  share > 0 and offset_of(@screen, x, y).key() <= @pixels[share - 1].key()
}

// Whether a pixel is within half a step of (0, 0), both along the grid and across it. One that's
// halfway between two dots belongs to the second.
fn is_in_first_dot(screen: Screen, x: Int, y: Int) -> Bool {
  area = screen.area()
  -area <= 2 * (x * screen.x + y * screen.y) < area
    and -area <= 2 * (y * screen.x - x * screen.y) < area
}

fn offset_of(screen: Screen, x: Int, y: Int) -> Offset {
  area = screen.area()
  steps_along = (2 * (x * screen.x + y * screen.y) + area).floor_div(2 * area)
  steps_across = (2 * (y * screen.x - x * screen.y) + area).floor_div(2 * area)
  Offset {
    x: i16(x - steps_along * screen.x + steps_across * screen.y),
    y: i16(y - steps_along * screen.y - steps_across * screen.x),
  }
}
