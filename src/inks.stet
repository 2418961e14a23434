// Reads what the user wants of one ink, such as `cyan:45lpi:15` or `ochre:0.6mm:30:#cc7722`.

import colors { Color }
import ./beats { Dpi, mm_per_inch }
import ./screens { Screen }

pub type Degrees = F64 where -360.0 <= it <= 360.0

// A dot spacing in printer pixels. With any less, there's no room for paper between the dots. Half
// as much again as the most, which the widest tolerance allows, is `screens.max_step`.
pub type Spacing = F64 where 2.0 <= it <= 10_000.0

// `kept` is a screen that's already burned, which the ink has to stay on.
pub data Ink {
  name: Text,
  spacing: Spacing,
  angle: Degrees,
  color: Color? = none,
  kept: Screen? = none,
}

pub spec fn Ink.may_use(self, screen: Screen) -> Bool { @kept is none or @kept == screen }

pub table Problem | message: Str {
  bad_form        | "write an ink as NAME:SPACING:ANGLE or NAME:SPACING:ANGLE:COLOR, as in cyan:45lpi:15"
  bad_name        | "the ink needs a name, with no control characters"
  bad_spacing     | "the spacing has to be a number above 0 with its unit, as in 45lpi or 0.6mm"
  too_fine        | "the dots would be less than 2 printer pixels apart"
  too_wide        | "the dots would be more than 10,000 printer pixels apart"
  bad_angle       | "the angle has to be a number of degrees, from -360 to 360"
  bad_color       | "the color has to be a CSS color, as in teal or #cc7722"
}

pub fn parse(text: Str, dpi: Dpi) -> Ink {
  fields = text.split(':').list()
  if not (3 <= fields.size <= 4) { fail Problem.bad_form }

  name = fields[0]
  if name.is_blank() or name.char_list().any(c => c.is_unsafe_to_print()) { fail Problem.bad_name }

  spacing = parse_spacing(fields[1], dpi)
  number = fields[2].to_float() else fail Problem.bad_angle
  angle = Degrees.of(number) else fail Problem.bad_angle
  if fields.size == 3 { return Ink { name, spacing, angle } }

  color = colors.parse(fields[3]) else fail Problem.bad_color
  Ink { name, spacing, angle, color }
}

fn parse_spacing(text: Str, dpi: Dpi) -> Spacing {
  pixels = if amount_of(text, "lpi") is some(lines) {
    F64(dpi) / lines
  } else if amount_of(text, "mm") is some(length) {
    length / mm_per_inch * F64(dpi)
  } else {
    fail Problem.bad_spacing
  }

  Spacing.of(pixels) else fail if pixels < 2.0 { Problem.too_fine } else { Problem.too_wide }
}

fn amount_of(text: Str, unit: Str) -> F64? {
  digits = try text.strip_suffix(unit)
  amount = try digits.to_float()
  if amount > 0.0 { amount } else { none }
}
