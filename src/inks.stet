// Reads what the user wants of one ink, such as `cyan:45lpi:15` or `ochre:0.6mm:30:#cc7722`.

import colors { Color }
import ./lengths { Dpi, Ratio, micrometers_per_inch, mm_per_inch }
import ./screens { Screen }

pub type Degrees = F64 where -360.0 <= it <= 360.0

// A dot spacing in printer pixels. With any less, there's no room for paper between the dots. Half
// as much again as the most, which the widest tolerance allows, is `screens.max_step`.
pub type Pixels = F64 where 2.0 <= it <= 10_000.0

// The distance between an ink's dots, in two units. Grids are found and measured in `pixels`, which
// is rounded. `micrometers` is just what was written, for where that rounding would matter.
pub data Spacing { pixels: Pixels, micrometers: Ratio }

// `kept` is a screen that's already burned, which the ink has to stay on.
pub data Ink {
  name: Text,
  spacing: Spacing,
  angle: Degrees,
  color: Color? = none,
  kept: Screen? = none,
}

pub spec fn Ink.may_use(self, screen: Screen) -> Bool { @kept is none or @kept == screen }

pub table Problem | message: Str {
  bad_form        | "write an ink as NAME:SPACING:ANGLE or NAME:SPACING:ANGLE:COLOR, as in cyan:45lpi:15"
  bad_name        | "the ink needs a name, with no control characters"
  bad_spacing     | "the spacing has to be a number above 0 with its unit, as in 45lpi or 0.6mm"
  too_fine        | "the dots would be less than 2 printer pixels apart"
  too_wide        | "the dots would be more than 10,000 printer pixels apart"
  bad_angle       | "the angle has to be a number of degrees, from -360 to 360"
  bad_color       | "the color has to be a CSS color, as in teal or #cc7722"
}

pub fn parse(text: Str, dpi: Dpi) -> Ink {
  fields = text.split(':').list()
  if not (3 <= fields.size <= 4) { fail Problem.bad_form }

  name = fields[0]
  if name.is_blank() or name.char_list().any(c => c.is_unsafe_to_print()) { fail Problem.bad_name }

  spacing = parse_spacing(fields[1], dpi)
  number = fields[2].to_float() else fail Problem.bad_angle
  angle = Degrees.of(number) else fail Problem.bad_angle
  if fields.size == 3 { return Ink { name, spacing, angle } }

  color = colors.parse(fields[3]) else fail Problem.bad_color
  Ink { name, spacing, angle, color }
}

fn parse_spacing(text: Str, dpi: Dpi) -> Spacing {
  if amount_of(text, "lpi") is some(lines) {
    Spacing(F64(dpi) / lines.rounded, lines.exact.inverse().times(micrometers_per_inch), dpi)
  } else if amount_of(text, "mm") is some(length) {
    Spacing(length.rounded / mm_per_inch * F64(dpi), length.exact.times(1000), dpi)
  } else {
    fail Problem.bad_spacing
  }
}

fn Spacing.new(pixels: F64, take micrometers: Ratio, dpi: Dpi) -> Spacing {
  exact_pixels = micrometers.times(dpi, per: micrometers_per_inch)
  if exact_pixels.compare(2) < 0 { fail Problem.too_fine }
  if exact_pixels.compare(10_000) > 0 { fail Problem.too_wide }

  // The true spacing is in range, so only rounding can have taken the float out of it.
  Spacing { pixels: pixels.clamp(2.0, 10_000.0), micrometers }
}

data Amount { rounded: F64, exact: Ratio }

// Returns the number before the unit, if it's above 0.
fn amount_of(text: Str, unit: Str) -> Amount? {
  number = try text.strip_suffix(unit)
  rounded = try number.to_float()
  if rounded > 0.0 { Amount { rounded, exact: lengths.exact_value(number) } } else { none }
}
