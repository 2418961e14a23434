expect parse("cyan:50lpi:15", 600) == Ink { name: "cyan", spacing: 12.0, angle: 15.0 }

expect parse("burnt ochre:25.4mm:-22.5:#cc7722", 300)
  == Ink { name: "burnt ochre", spacing: 300.0, angle: -22.5, color: colors.rgb(0xcc, 0x77, 0x22) }

test "each mistake has its own message" {
  expect parse(each("", "cyan", "cyan:45lpi", "cyan:45lpi:15:red:x"), 600) fails :bad_form
  expect parse(each(":45lpi:15", " :45lpi:15", "a\nb:45lpi:15"), 600) fails :bad_name
  expect parse("cyan:45lpi:15:muddy", 600) fails :bad_color
}

test "a spacing needs a unit and a size" {
  spacing = each("45", "lpi", "0lpi", "-1mm", "nanmm", "45px")
  expect parse("cyan:{spacing}:15", 600) fails :bad_spacing
}

test "an angle is at most one turn" {
  angle = each("", "steep", "nan", "inf", "360.1", "-361")
  expect parse("cyan:45lpi:{angle}", 600) fails :bad_angle
}

test "the printer has to be able to draw the spacing" {
  expect parse("a:300lpi:0", 600).spacing == 2.0
  expect parse("a:301lpi:0", 600) fails :too_fine
  expect parse("a:1lpi:0", 10_000).spacing == 10_000.0
  expect parse(each("a:1lpi:0", "a:1e308mm:0"), 10_001) fails :too_wide
}

expect parse("a:0.0169lpi:0", 169).spacing == 10_000.0
