// Draws the proof image, with one pixel for each of the printer's. Each set has a panel, with a
// label, a square where all the inks overlap, and a strip that shows each ink alone.

import colors { Color }
import ./inks { Ink }
import ./pictures { Picture }
import ./plans { Plan }
import ./screens { Screen }

// These keep the image small.
const max_sets = 5
const dots_across = 36.0
const max_unit = 20

// The layout, in units that are one pixel of a label's lettering.
const square_size = 100
const label_height = 7
const strip_gap = 2
const strip_height = 12
const margin = 4
const panel_height = label_height + square_size + strip_gap + strip_height
const max_columns = 2

data Panel { label: Text, set: List<Screen> }
data Area { left: Int, top: Int, width: Int, height: Int }

pub fn draw(plan: Plan) -> Picture {
  panels = panels_of(plan)
  palette = colors_of(plan.request.inks)
  side = dots_across * widest_spacing(plan.request.inks)
  unit = (side / F64(square_size)).round().to_int_clamped(2, max_unit)

  columns = min(panels.size, max_columns)
  var picture = Picture(
    unit * (margin + columns * (square_size + margin)),
    unit * (margin + panels.size.ceil_div(columns) * (panel_height + margin)),
  )

  for at, panel in panels {
    left = unit * (margin + at % columns * (square_size + margin))
    top = unit * (margin + at / columns * (panel_height + margin))
    draw_panel(edit picture, panel, palette, left, top, unit)
  }

  picture
}

fn widest_spacing(wanted: [Ink]) -> F64 {
  require wanted.size > 0

  widest = wanted.max_by(ink => ink.spacing.pixels) else panic("there's an ink")
  widest.spacing.pixels
}

fn panels_of(plan: Plan) -> List<Panel> {
  var panels = List<Panel>()
  for at, ranked in plan.recommended.first_items(max_sets) {
    panels.push(Panel { label: "SET {at + 1}", set: ranked.approved.set })
  }

  if plan.rejected is some(set) { panels.push(Panel { label: "REJECTED", set }) }
  panels
}

fn draw_panel(
  edit picture: Picture,
  panel: Panel,
  palette: [Color],
  left: Int,
  top: Int,
  unit: Int,
) {
  draw_label(edit picture, panel.label, left, top, unit)

  side = unit * square_size
  square = Area { left, top: top + unit * label_height, width: side, height: side }
  for ink, screen in panel.set {
    start = side * ink / panel.set.size
    swatch = Area {
      left: left + start,
      top: square.top + side + unit * strip_gap,
      width: side * (ink + 1) / panel.set.size - start,
      height: unit * strip_height,
    }

    print_screen(edit picture, square, screen, palette[ink])
    print_screen(edit picture, swatch, screen, palette[ink])
  }
}

// The screen's (0, 0) is the area's top left pixel. Rows run down, but a screen's y runs up.
fn print_screen(edit picture: Picture, area: Area, screen: Screen, color: Color) {
  for row in 0..area.height {
    for column in 0..area.width {
      if screen.is_inked(column, -row) {
        picture.overprint(area.left + column, area.top + row, color)
      }
    }
  }
}

fn draw_label(edit picture: Picture, label: Str, left: Int, top: Int, unit: Int) {
  for at, letter in label.bytes {
    for row in 0..5 * unit {
      for column in 0..3 * unit {
        if glyph(letter)[row / unit * 4 + column / unit] == '#' {
          picture.overprint(left + 4 * unit * at + column, top + row, colors.rgb(40, 40, 40))
        }
      }
    }
  }
}

// Five rows of three, for the characters that labels use. The films' font in lettering.stet is
// seven rows high, so it would fill `label_height` and touch the square below.
table glyph(letter: u8) -> Str {
  '1'  => ".#. ##. .#. .#. ###"
  '2'  => "### ..# ### #.. ###"
  '3'  => "### ..# .## ..# ###"
  '4'  => "#.# #.# ### ..# ..#"
  '5'  => "### #.. ### ..# ###"
  'C'  => ".## #.. #.. #.. .##"
  'D'  => "##. #.# #.# #.# ##."
  'E'  => "### #.. ##. #.. ###"
  'J'  => "..# ..# ..# #.# .#."
  'R'  => "##. #.# ##. #.# #.#"
  'S'  => ".## #.. .#. ..# ##."
  'T'  => "### .#. .#. .#. .#."
  else => "... ... ... ... ..."
}

const spare_colors = [
  colors.rgb(226, 75, 50),
  colors.rgb(40, 120, 200),
  colors.rgb(240, 180, 40),
  colors.rgb(50, 160, 100),
  colors.rgb(140, 90, 180),
  colors.rgb(150, 105, 70),
]

fn colors_of(wanted: [Ink]) -> List<Color> {
  List.filled_by(wanted.size, at => {
    wanted[at].color else color_named(wanted[at].name) else spare_colors[at % spare_colors.size]
  })
}

// Returns none for a name that isn't a color, or is one too pale to see on white.
fn color_named(name: Str) -> Color? {
  color = match name.lower_ascii() {
    // Process inks are much less vivid than CSS's colors of the same names.
    "cyan" => colors.rgb(0, 174, 239)
    "magenta" => colors.rgb(236, 0, 140)
    "yellow" => colors.rgb(255, 230, 0)
    else => try colors.parse(name)
  }

  if pictures.light_through(color).all(passed => passed > 200) { none } else { color }
}
