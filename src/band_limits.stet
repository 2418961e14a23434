// Works out how far apart bands may be, for a user who gives no --limit.

import ./beats { Test }
import ./inks { Ink }
import ./lengths { Millimeters, Ratio }
import ./screens { Screen }
import ./sums

// The usual angles put two inks 15° apart, which alone makes bands nearly four dots apart.
const default_limit_in_dots = 5

pub fn default_limit(wanted: [Ink]) -> Millimeters {
  require wanted.size > 0
  claim is_default_limit(result, wanted)

  wanted.map(ink => default_limit_for(ink.spacing.micrometers)).max() else panic("there's an ink")
}

fn default_limit_for(spacing: Ratio) -> Millimeters {
  claim holds_five(result.units, spacing) and not holds_five(result.units - 1, spacing)

  rounded = spacing.count.mul_int(default_limit_in_dots).div_rounded(spacing.per, :ceiling)
  Millimeters.units(rounded?.to_int() else panic("50,000 inches fit in a Decimal"))
}

// Whether `limit` is the least that's at least five times each ink's spacing.
pub spec fn is_default_limit(limit: Millimeters, wanted: [Ink]) -> Bool {
  every ink in wanted { holds_five(limit.units, ink.spacing.micrometers) }
    and any ink in wanted { not holds_five(limit.units - 1, ink.spacing.micrometers) }
}

spec fn holds_five(micrometers: Int, spacing: Ratio) -> Bool {
  5 * spacing.count.value() <= micrometers * spacing.per.value()
}

// The harm: bands that are at most five of any ink's spacings apart are never called too coarse.
pub proof fn five_spacings_pass(
  wanted: [Ink],
  ink: Ink,
  set: [Screen],
  weights: [sums.Weight],
  test: Test,
) {
  require is_default_limit(test.limit, wanted), wanted.any(each => identical(each, ink))
  require beats.has_bands_within(
    set,
    weights,
    test.dpi,
    5 * ink.spacing.micrometers.count.value(),
    ink.spacing.micrometers.per.value(),
  )
  claim not beats.is_too_coarse(set, weights, test)

  beats.bands_within_limit_pass(
    set,
    weights,
    test,
    5 * ink.spacing.micrometers.count.value(),
    ink.spacing.micrometers.per.value(),
  )
}
