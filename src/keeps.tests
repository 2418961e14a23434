expect parse("red, burnt:10,-3") == Keep { name: "red, burnt", screen: Screen { x: 10, y: -3 } }
expect parse("a:-15000,15000").screen == Screen { x: -15_000, y: 15_000 }
expect parse("a:-0,+07").screen == Screen { x: 0, y: 7 }

test "a --keep needs an ink and a step" { expect parse(each("", "teal", "10,3")) fails :bad_form }

test "a step is two whole numbers and a comma, with nothing else" {
  step = each(
    "",
    "10",
    "10,",
    ",3",
    "1,2,3",
    "1:2,3",
    "(10,3)",
    "10, 3",
    " 10,3",
    "10,3 ",
    "7.5,7",
    "7.0,7",
    "1e1,3",
    "1_0,3",
    "0xa,3",
  )
  expect parse("teal:{step}") fails :bad_step
}

test "a step is within reach, and isn't zero" {
  step = each("0,0", "-0,0", "15001,0", "0,-15001", "1,99999999999999999999")
  expect parse("teal:{step}") fails :bad_step
}

test "a step goes to the ink with exactly that name, and only once" {
  var wanted = ["K:30lpi:15", "k:30lpi:45"].map(word => inks.parse(word, 300))
  apply("k:7,8", edit wanted)
  expect apply(each("k:7,8", "k:7,7"), edit wanted) fails :kept_twice
  expect apply(each("kk:7,8", ":7,8"), edit wanted) fails :unknown_ink
  expect wanted[0].kept is none and wanted[1].kept == Screen { x: 7, y: 8 }
}
