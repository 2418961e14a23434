// How a screen's dots grow as the tone darkens. Every pixel belongs to its nearest dot, and every
// dot inks its pixels in the same order, from the center out.

part proofs/dots

import ./screens { Screen, max_step }
import ./tones { Tone }

// The widest dots have hundreds of millions of pixels, so each is kept in four bytes.
pub type Distance = i16 where -max_step <= it <= max_step

// This is far beyond any film, and keeps the arithmetic in 64 bits.
pub type Position = Int where -(1 << 32) <= it <= 1 << 32

// Where a pixel is from its dot's center.
pub data Offset { x: Distance, y: Distance }

// Returns the square of the distance from the center.
fn Offset.norm(self) -> Int { Int(@x) * @x + Int(@y) * @y }

// Orders pixels by nearness to the center, then from the bottom, and then from the left.
fn Offset.key(self) -> Int {
  span = 2 * max_step + 1
  (@norm() * span + @y) * span + @x
}

// `pixels` has each of one dot's pixels once, in the order that they're inked.
pub type Dot { pub readonly screen: Screen, pixels: List<Offset> }
  where pixels.size == screen.area()
  claim every pixel in @pixels { pixel.is_in_dot_of(@screen) }
  claim every pixel: Offset {
    if pixel.is_in_dot_of(@screen) { @pixels.has(pixel) }
  }
  claim are_ranked(@pixels)

pub fn Dot.new(screen: Screen) -> Dot {
  var pixels = pixels_of(screen)
  pixels.sort_by_int(pixel => pixel.key())
  Dot { screen, pixels }
}

fn pixels_of(screen: Screen) -> List<Offset> {
  claim every pixel in result { pixel.is_in_dot_of(screen) }
  claim every pixel: Offset {
    if pixel.is_in_dot_of(screen) { result.has(pixel) }
  }

  claim result.all_distinct(pixel => pixel.key())

  reach = (screen.x.abs() + screen.y.abs()) / 2
  prove every pixel: Offset {
    if pixel.is_in_dot_of(screen) { -reach <= pixel.x <= reach and -reach <= pixel.y <= reach }
  } by {
    dot_is_within_reach(screen, pixel.x, pixel.y)
  }

  var pixels = List<Offset>()
  for y in -reach..reach + 1 {
    for x in -reach..reach + 1 {
      invariant lists_pixels_before(screen, pixels, x, y)

      if is_in_first_dot(screen, x, y) { pixels.push(Offset { x: i16(x), y: i16(y) }) }
    }
  }

  pixels
}

// Returns whether the pixel at (x, y) is among the first of its dot's that `tone` has a share of.
pub fn Dot.inks(self, x: Position, y: Position, tone: Tone) -> Bool {
  claim never panics

  share = tone.share_of(@pixels.size)
  share > 0 and offset_of(@screen, x, y).key() <= @pixels[share - 1].key()
}

fn is_in_first_dot(screen: Screen, x: Int, y: Int) -> Bool {
  claim result == is_within_half_step(screen, x, y)

  area = screen.area()
  -area <= 2 * (x * screen.x + y * screen.y) < area
    and -area <= 2 * (y * screen.x - x * screen.y) < area
}

fn offset_of(screen: Screen, x: Position, y: Position) -> Offset {
  claim never panics
  claim result.is_in_dot_of(screen)
  claim screen.has_dot_at(x - result.x, y - result.y)

  area = screen.area()
  steps_along = (2 * (x * screen.x + y * screen.y) + area).floor_div(2 * area)
  steps_across = (2 * (y * screen.x - x * screen.y) + area).floor_div(2 * area)
  right = x - steps_along * screen.x + steps_across * screen.y
  up = y - steps_along * screen.y - steps_across * screen.x
  proof dot_is_within_reach(screen, right, up)
  Offset { x: i16(right), y: i16(up) }
}

// In every dot, a flat tone inks the nearest pixels, and exactly as many as its rounded share.
pub proof fn tone_inks_its_share(dot: Dot, tone: Tone, rank: Int, x: Position, y: Position) {
  require 0 <= rank < dot.pixels.size
  require dot.screen.has_dot_at(x - dot.pixels[rank].x, y - dot.pixels[rank].y)
  claim dot.inks(x, y, tone) == (rank < tone.share_of(dot.screen.area()))

  pixel_has_one_dot(dot.screen, x, y, dot.pixels[rank], offset_of(dot.screen, x, y))
}

pub proof fn darker_tone_loses_no_pixel(
  dot: Dot,
  lighter: Tone,
  darker: Tone,
  x: Position,
  y: Position,
) {
  require lighter.is_no_darker_than(darker)
  claim if dot.inks(x, y, lighter) { dot.inks(x, y, darker) }

  tones.darker_share_is_no_less(lighter, darker, dot.pixels.size)
}

// The harm: no specks of ink on bare paper, and no pinholes in solid ink.
pub proof fn paper_and_solid_are_clean(dot: Dot, tone: Tone, x: Position, y: Position) {
  claim if tone.ink == 0 { not dot.inks(x, y, tone) }
  claim if tone.ink == tone.solid { dot.inks(x, y, tone) }
}

// Two pixels that are any whole number of steps apart are inked alike.
pub proof fn tone_has_no_seam(
  dot: Dot,
  tone: Tone,
  x: Position,
  y: Position,
  other_x: Position,
  other_y: Position,
) {
  require dot.screen.has_dot_at(other_x - x, other_y - y)
  claim dot.inks(x, y, tone) == dot.inks(other_x, other_y, tone)

  offset = offset_of(dot.screen, x, y)
  dots_add(dot.screen, other_x - x, other_y - y, x - offset.x, y - offset.y)
  pixel_has_one_dot(dot.screen, other_x, other_y, offset, offset_of(dot.screen, other_x, other_y))
}
