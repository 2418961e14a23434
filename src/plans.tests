fn request_for(words: [Str], limit: Millimeters) -> Request {
  Request {
    inks: words.map(word => inks.parse(word, 600)),
    test: Test { dpi: 600, limit, order: 3 },
    tolerance: Tolerance { percent: 10.0, degrees: 5.0 },
    set_count: 3,
    grid_count: 100,
    search_time: 1m,
  }
}

const process: [Str; 3] = ["cyan:45lpi:15", "magenta:45lpi:75", "black:45lpi:45"]

test "the nearest grids are rejected when they band, and others are recommended" {
  plan = make(request_for(process, 3))
  nearest = plan.rejected else panic("the nearest grids have bands 48 mm apart")
  expect nearest == [Screen { x: 13, y: 3 }, Screen { x: 3, y: 13 }, Screen { x: 9, y: 9 }]
  expect plan.recommended.size == 3
    and plan.recommended.all(ranked => ranked.approved.set != nearest)
}

test "the nearest grids come first when they pass" {
  plan = make(request_for(["a:50lpi:0", "b:50lpi:37"], 3))
  expect plan.rejected is none
  expect plan.recommended[0].approved.set == [Screen { x: 12, y: 0 }, Screen { x: 10, y: 7 }]
}

test "a plan knows whether any grid was left out" {
  expect not make(request_for(process, 3)).has_untried_grids
  expect make(Request { ..request_for(process, 3), grid_count: 2 }).has_untried_grids
}

test "one ink with more grids than were tried is enough, wherever it comes" {
  // At 60 lpi an ink has three grids, and at 45 lpi and 15° it has six.
  var words: List<Str> = ["a:60lpi:0", "b:60lpi:90"]
  words.insert(each(0..=2), "c:45lpi:15")
  grid_count = each(3, 5, 6)
  expect make(Request { ..request_for(words, 3), grid_count }).has_untried_grids == (grid_count < 6)
}

test "a refusal names the ink" {
  expect make(request_for(["a:45lpi:0", "a:45lpi:30"], 3)) fails :repeated_name("a")
  expect make(request_for(["a:45lpi:0", "b:300lpi:15"], 3)) fails :no_grid("b")
}

expect default_limit(request_for(["a:0.5mm:0", "b:0.8mm:30"], 3).inks, 600) == 4
expect default_limit(request_for(["a:0.8mm:0", "b:0.5mm:30"], 3).inks, 600) == 4
expect default_limit([Ink { name: "a", spacing: 2.0, angle: 0.0 }], 1_000_000) == 0.001
