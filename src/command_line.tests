test "the defaults are the ones that README.md gives" {
  options = Options {
    inks: ["a:0.5mm:0", "b:0.5mm:30"],
    dpi: 600,
    limit: none,
    proof: none,
    films: none,
  }

  request = request_of(options)
  expect request.test == Test { dpi: 600, limit: 2.5, order: 3 }
  expect request.tolerance == grids.Tolerance { percent: 10.0, degrees: 5.0 }
  expect (request.set_count, request.grid_count, options.beats) == (3, 2000, 3)
  expect request.search_time == 30s
}
