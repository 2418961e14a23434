// Reads what the user wants of one ink, such as `cyan:45lpi:15` or `ochre:0.6mm:30:#cc7722`.

import big { Integer }
import colors { Color }
import decimal
import ./lengths { Dpi, micrometers_per_inch, mm_per_inch }
import ./screens { Screen }

pub type Degrees = F64 where -360.0 <= it <= 360.0

// A dot spacing in printer pixels. With any less, there's no room for paper between the dots. Half
// as much again as the most, which the widest tolerance allows, is `screens.max_step`.
pub type Spacing = F64 where 2.0 <= it <= 10_000.0

// Exactly `count / per`.
pub data Ratio { count: Integer, per: Integer } where count.sign() > 0, per.sign() > 0

// `micrometers` is the spacing just as it was written, for where a float's rounding would matter.
// `kept` is a screen that's already burned, which the ink has to stay on.
pub data Ink {
  name: Text,
  spacing: Spacing,
  micrometers: Ratio,
  angle: Degrees,
  color: Color? = none,
  kept: Screen? = none,
}

pub spec fn Ink.may_use(self, screen: Screen) -> Bool { @kept is none or @kept == screen }

pub table Problem | message: Str {
  bad_form        | "write an ink as NAME:SPACING:ANGLE or NAME:SPACING:ANGLE:COLOR, as in cyan:45lpi:15"
  bad_name        | "the ink needs a name, with no control characters"
  bad_spacing     | "the spacing has to be a number above 0 with its unit, as in 45lpi or 0.6mm"
  too_fine        | "the dots would be less than 2 printer pixels apart"
  too_wide        | "the dots would be more than 10,000 printer pixels apart"
  bad_angle       | "the angle has to be a number of degrees, from -360 to 360"
  bad_color       | "the color has to be a CSS color, as in teal or #cc7722"
}

pub fn parse(text: Str, dpi: Dpi) -> Ink {
  fields = text.split(':').list()
  if not (3 <= fields.size <= 4) { fail Problem.bad_form }

  name = fields[0]
  if name.is_blank() or name.char_list().any(c => c.is_unsafe_to_print()) { fail Problem.bad_name }

  (spacing, micrometers) = parse_spacing(fields[1], dpi)
  number = fields[2].to_float() else fail Problem.bad_angle
  angle = Degrees.of(number) else fail Problem.bad_angle
  if fields.size == 3 { return Ink { name, spacing, micrometers, angle } }

  color = colors.parse(fields[3]) else fail Problem.bad_color
  Ink { name, spacing, micrometers, angle, color }
}

fn parse_spacing(text: Str, dpi: Dpi) -> (Spacing, Ratio) {
  (pixels, micrometers) = if amount_of(text, "lpi") is some((lines, exact)) {
    (F64(dpi) / lines, Ratio { count: exact.per.mul_int(micrometers_per_inch), per: exact.count })
  } else if amount_of(text, "mm") is some((length, exact)) {
    (length / mm_per_inch * F64(dpi), Ratio { count: exact.count.mul_int(1000), per: exact.per })
  } else {
    fail Problem.bad_spacing
  }

  (count, per) = (micrometers.count.mul_int(dpi), micrometers.per.mul_int(micrometers_per_inch))
  if count.compare(per.mul_int(2)) < 0 { fail Problem.too_fine }
  if count.compare(per.mul_int(10_000)) > 0 { fail Problem.too_wide }

  // The true spacing is in range, so only rounding can have taken the float out of it.
  (pixels.clamp(2.0, 10_000.0), micrometers)
}

// Returns the number before the unit, both as the nearest float and exactly.
fn amount_of(text: Str, unit: Str) -> (F64, Ratio)? {
  number = try text.strip_suffix(unit)
  amount = try number.to_float()
  if amount > 0.0 { (amount, exact_value(number)) } else { none }
}

// `number` has to be a float above 0, which also keeps its power of ten to a modest size.
fn exact_value(number: Str) -> Ratio {
  written = decimal.split(number) else panic("a float is a decimal number")
  digits = Integer.parse_decimal(written.digits(), number.size) else panic("these are digits")
  ten = Integer.from_int(10)
  Ratio {
    count: digits.mul(ten.pow(max(written.scale(), 0))),
    per: ten.pow(max(-written.scale(), 0)),
  }
}
