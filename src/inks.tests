test "an ink has its name, spacing and angle" {
  ink = parse("cyan:50lpi:15", 600)
  expect ink == Ink { name: "cyan", spacing: ink.spacing, angle: 15.0 }
  expect ink.spacing.pixels == 12.0
  expect ink.spacing.micrometers.count == ink.spacing.micrometers.per.mul_int(508)
}

test "an ink may have a color" {
  ink = parse("burnt ochre:25.4mm:-22.5:#cc7722", 300)
  expect ink == Ink {
    name: "burnt ochre",
    spacing: ink.spacing,
    angle: -22.5,
    color: colors.rgb(0xcc, 0x77, 0x22),
  }

  expect ink.spacing.pixels == 300.0
  expect ink.spacing.micrometers.count == ink.spacing.micrometers.per.mul_int(25_400)
}

test "each mistake has its own message" {
  expect parse(each("", "cyan", "cyan:45lpi", "cyan:45lpi:15:red:x"), 600) fails :bad_form
  expect parse(each(":45lpi:15", " :45lpi:15", "a\nb:45lpi:15"), 600) fails :bad_name
  expect parse("cyan:45lpi:15:muddy", 600) fails :bad_color
}

test "a spacing needs a unit and a size" {
  spacing = each("45", "lpi", "0lpi", "-1mm", "nanmm", "45px")
  expect parse("cyan:{spacing}:15", 600) fails :bad_spacing
}

test "an angle is at most one turn" {
  angle = each("", "steep", "nan", "inf", "360.1", "-361")
  expect parse("cyan:45lpi:{angle}", 600) fails :bad_angle
}

test "the printer has to be able to draw the spacing" {
  expect parse("a:300lpi:0", 600).spacing.pixels == 2.0
  expect parse("a:301lpi:0", 600) fails :too_fine
  expect parse("a:1lpi:0", 10_000).spacing.pixels == 10_000.0
  expect parse(each("a:1lpi:0", "a:1e308mm:0"), 10_001) fails :too_wide
}

expect parse("a:0.0169lpi:0", 169).spacing.pixels == 10_000.0

type Printer = Int where 1 <= it <= 20_000

// The spacing `{digits}e-{places}{unit}` is exactly `pixels`, which is at one end of the range.
fn check_edge(digits: Int, places: Int, unit: Str, dpi: Dpi, pixels: F64) {
  expect (parse("a:{digits}e-{places}{unit}:0", dpi).spacing.pixels - pixels).abs() < 1e-9

  // No float could tell these from it.
  above = "a:{digits}.{"0".repeat(30)}1e-{places}{unit}:0"
  below = "a:{digits - 1}.{"9".repeat(30)}e-{places}{unit}:0"
  (finer, wider) = if unit == "mm" { (below, above) } else { (above, below) }
  if pixels == 2.0 {
    expect parse(finer, dpi) fails :too_fine
  } else {
    expect parse(wider, dpi) fails :too_wide
  }
}

test "the range of spacings ends at exactly 2 and 10,000 pixels, in lpi" (dpi: Printer) {
  (digits, pixels) = each((5000 * dpi, 2.0), (dpi, 10_000.0))
  check_edge(digits, 4, "lpi", dpi, pixels)
}

test "the range of spacings ends at exactly 2 and 10,000 pixels, in mm" {
  // These are printers whose pixels can be written exactly in mm.
  dpi = 2.pow(each(0..=6)) * 5.pow(each(0..=6)) * each(1, 127)
  pixels = each(2, 10_000)
  check_edge(pixels * 254_000_000 / dpi, 7, "mm", dpi, F64(pixels))
}
