import ./helpers { inks_of }

expect default_limit(inks_of(["a:0.5mm:0", "b:0.8mm:30"], 600)) == 4
expect default_limit(inks_of(["a:0.8mm:0", "b:0.5mm:30"], 600)) == 4
expect default_limit([inks.parse("a:500000lpi:0", 1_000_000)]) == 0.001

type Amount = Int where 1 <= it <= 99_999

// From 1.01 to 1,000.99 lpi, or from 0.0101 to 10.0099 mm.
data Written { amount: Amount, is_in_mm: Bool }
type Spacings = List<Written> where it.size > 0

fn Written.word(self) -> Text {
  if @is_in_mm { "a:{100 + @amount}e-4mm:0" } else { "a:{100 + @amount}e-2lpi:0" }
}

fn Written.fits_five_times_in(self, micrometers: Int) -> Bool {
  if @is_in_mm {
    5 * (100 + @amount) <= 10 * micrometers
  } else {
    5 * 2_540_000 <= micrometers * (100 + @amount)
  }
}

test "the default limit is the least that holds five of each spacing" (spacings: Spacings) {
  dpi = each(5080, 5760, 9601)
  limit = default_limit(spacings.map(spacing => inks.parse(spacing.word(), dpi)))
  expect spacings.all(spacing => spacing.fits_five_times_in(limit.units))
  expect not spacings.all(spacing => spacing.fits_five_times_in(limit.units - 1))
}

test "the default limit goes by the spacing as it's written" {
  (spacing, micrometers) = each(
    ("30lpi", 4234),
    ("40lpi", 3175),
    ("+.4E2lpi", 3175),
    ("0.8mm", 4000),
    ("0.80000000000000000000000001mm", 4001),
    ("39.99999999999999999999999999lpi", 3176),
  )

  wanted = inks_of(["a:40lpi:0", "b:{spacing}:0", "c:40lpi:0"], 600)
  expect default_limit(wanted).units == micrometers
}
