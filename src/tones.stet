// How much ink a part of a picture gets, as an exact fraction.

import ./screens { max_step }

pub type DotArea = Int where 0 <= it <= 2 * max_step * max_step

// A 16-bit gray times a 16-bit opacity is the finest tone that a separation can hold.
pub data Tone { ink: u32, solid: u32 } where solid > 0, ink <= solid

// Whether `rounded` is the whole number that's nearest to a fraction, with halves going up.
pub spec fn is_rounded(rounded: Int, numerator: Int, denominator: Int) -> Bool {
  (2 * rounded - 1) * denominator <= 2 * numerator < (2 * rounded + 1) * denominator
}

pub spec fn Tone.is_no_darker_than(self, other: Tone) -> Bool {
  Int(@ink) * other.solid <= Int(other.ink) * @solid
}

// Returns how many of a dot's pixels this tone inks.
pub fn Tone.share_of(self, pixel_count: DotArea) -> Int {
  claim is_rounded(result, @ink * pixel_count, @solid)
  claim 0 <= result <= pixel_count

  (2 * pixel_count * @ink + @solid) / (2 * Int(@solid))
}

pub proof fn darker_share_is_no_less(lighter: Tone, darker: Tone, pixel_count: DotArea) {
  require lighter.is_no_darker_than(darker)
  claim lighter.share_of(pixel_count) <= darker.share_of(pixel_count)
}
