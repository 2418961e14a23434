test "a ratio tells apart numbers that a float can't" {
  expect exact_value("2.5e1").compare(25) == 0
  expect exact_value("25.000000000000000000000001").compare(25) > 0
  expect exact_value("24.999999999999999999999999").compare(25) < 0
}

expect exact_value("0.3").inverse().times(9, per: 5).compare(6) == 0
