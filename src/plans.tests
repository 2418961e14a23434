import ./helpers { inks_of, request_for }

fn usual_request(words: [Str]) -> Request {
  rule = Test { dpi: 600, limit: 3, order: 3 }
  request_for(inks_of(words, 600), rule, set_count: 3, grid_count: 100)
}

const process: [Str; 3] = ["cyan:45lpi:15", "magenta:45lpi:75", "black:45lpi:45"]

test "the nearest grids are rejected when they band, and others are recommended" {
  plan = make(usual_request(process))
  nearest = plan.rejected else panic("the nearest grids have bands 48 mm apart")
  expect nearest == [Screen { x: 13, y: 3 }, Screen { x: 3, y: 13 }, Screen { x: 9, y: 9 }]
  expect plan.recommended.size == 3
    and plan.recommended.all(ranked => ranked.approved.set != nearest)
}

test "the nearest grids come first when they pass" {
  plan = make(usual_request(["a:50lpi:0", "b:50lpi:37"]))
  expect plan.rejected is none
  expect plan.recommended[0].approved.set == [Screen { x: 12, y: 0 }, Screen { x: 10, y: 7 }]
}

test "a plan knows whether any grid was left out" {
  expect not make(usual_request(process)).has_untried_grids
  expect make(Request { ..usual_request(process), grid_count: 2 }).has_untried_grids
}

test "a plan has untried grids if any one ink has, wherever it comes" {
  // At 60 lpi an ink has three grids, and at 45 lpi and 15° it has six.
  var words: List<Str> = ["a:60lpi:0", "b:60lpi:90"]
  words.insert(each(0..=2), "c:45lpi:15")
  grid_count = each(3, 5, 6)
  expect make(Request { ..usual_request(words), grid_count }).has_untried_grids == (grid_count < 6)
}

test "a refusal names the ink" {
  expect make(usual_request(["a:45lpi:0", "a:45lpi:30"])) fails :repeated_name("a")
  expect make(usual_request(["a:45lpi:0", "b:300lpi:15"])) fails :no_grid("b", false)
}

fn Request.keeping(self, steps: [Screen?]) -> Request {
  Request { ..self, inks: List.filled_by(@inks.size, at => Ink { ..@inks[at], kept: steps[at] }) }
}

fn has_steps(set: [Screen], steps: [Screen?]) -> Bool {
  set == List.filled_by(set.size, at => steps[at] else set[at])
}

test "keeping steps leaves just the sets that have them, ranked as before" {
  request = Request { ..usual_request(process), set_count: 999 }
  all = make(request).recommended
  for at in 0..all.size by 20 {
    for mask in 0..8 {
      steps = List.filled_by(3, ink => if (mask >> ink) % 2 == 1 {
        some(all[at].approved.set[ink])
      } else {
        none
      })

      expect make(request.keeping(steps)).recommended
        == all.filter(ranked => has_steps(ranked.approved.set, steps))
    }
  }
}

test "a kept step stands in for its ink's nearest grid in the rejected set" {
  kept = Screen { x: 14, y: 3 }
  expect make(usual_request(process).keeping([kept, none, none])).rejected
    == [kept, Screen { x: 3, y: 13 }, Screen { x: 9, y: 9 }]
}

test "only inks that aren't kept can have untried grids" {
  // At 60 lpi an ink has three grids, and at 45 lpi and 15° it has six.
  request = Request { ..usual_request(["a:60lpi:0", "b:45lpi:15"]), grid_count: 3 }
  expect make(request.keeping([Screen { x: 10, y: 0 }, none])).has_untried_grids
  expect not make(request.keeping([none, Screen { x: 14, y: 4 }])).has_untried_grids
}

test "keeping a whole recommended set gives just that set, even with one grid and no time" {
  request = Request { ..usual_request(process), set_count: 999 }
  hurried = Request { ..request, grid_count: 1, search_time: 0s }
  for ranked in make(request).recommended {
    plan = make(hurried.keeping(ranked.approved.set.map(screen => some(screen))))
    expect plan.recommended == [ranked] and plan.rejected is none
    expect not plan.has_untried_grids and not plan.is_cut_short
  }
}

test "a whole kept set with coarse bands is only rejected" {
  set: List<Screen> = [Screen { x: 13, y: 3 }, Screen { x: 3, y: 13 }, Screen { x: 9, y: 9 }]
  plan = make(usual_request(process).keeping(set.map(screen => some(screen))))
  expect plan.recommended.is_empty() and plan.rejected == set
}
