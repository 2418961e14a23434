import ./helpers { sum_of }

expect inks_in(sum_of([(0, -1), (0, 0), (2, 0)])) == [0, 2]

test "two inks have four sums of order 2" {
  expect tested(2, 2).filter(weights => is_first_turn(weights)) == [
    sum_of([(1, 0), (-1, 0)]),
    sum_of([(1, 0), (0, -1)]),
    sum_of([(1, 0), (0, 1)]),
    sum_of([(1, 0), (1, 0)]),
  ]
}

test "order 3 has diagonals and triples, but no ink by itself" {
  all = tested(3, 3)
  expect all.has(sum_of([(1, 1), (0, 0), (-1, 0)])) and all.has(sum_of([(1, 0), (0, 1), (-1, 0)]))
  expect not all.has(sum_of([(2, 1), (0, 0), (0, 0)]))
  expect not all.has(sum_of([(1, 1), (1, 1), (0, 0)]))
  expect all.size == 3 * (4 * 4 + 2 * 4 * 8) + 4 * 4 * 4
}

test "each sum is listed once, and one of its four turns stands for it" {
  all = tested(each(2..=4), each(2..=4))
  expect Set.of(all).size == all.size
  for weights in all {
    var turned = copy weights, firsts = 0
    for _ in 0..4 {
      turned = turned.map(weight => Weight { along: -weight.across, across: weight.along })
      if is_first_turn(turned) { firsts += 1 }
    }

    expect firsts == 1
  }
}

test "only a high order with many inks is too much" {
  expect not are_too_many(4, 8) and not are_too_many(8, 6) and not are_too_many(12, 4)
  expect are_too_many(8, 7) and are_too_many(12, 5) and are_too_many(1_000_000, 2)
}

test "the cap is 20 million weights" {
  // At order 2, n inks have 1 + 4n + 8n² sums, with n weights in each.
  expect not are_too_many(135, 2)  // 19,756,035
  expect are_too_many(136, 2)      // 20,197,768
}
