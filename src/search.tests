import ./inks { Ink }

type Tenths = Int where 60 <= it <= 140
type Angle = Int where 0 <= it < 90
data Wish { tenths: Tenths, angle: Angle }
type Wishes = List<Wish> where 2 <= it.size <= 3
type Pixels = Int where 15 <= it <= 150
type Few = Int where 1 <= it <= 6

fn choices_for(spacing: F64, angle: F64, count: Size) -> Choices {
  grids.nearby(
    Ink { name: "a", spacing, angle },
    grids.Tolerance { percent: 20.0, degrees: 15.0 },
    count,
  ).grids
}

// Puts every set to the exact test, and sorts those that pass.
fn all_passing(choices: [Choices], rule: Test) -> List<(Int, List<(Int, Int)>)> {
  var sets: List<List<Grid>> = [[]]
  for options in choices {
    sets = sets.flat_map(set => options.map(grid => set + [grid]))
  }

  sets
    .filter(set => beats.approve(set.map(grid => grid.screen), rule) is not none)
    .map(
      set => (
        Int(set.sum(grid => grid.drift)),
        set.map(grid => (Int(grid.screen.x), Int(grid.screen.y))),
      )
    )
    .sorted()
}

fn found(choices: [Choices], rule: Test, count: Count) -> List<(Int, List<(Int, Int)>)> {
  best_sets(choices, rule, count, 1h).best.map(ranked => (ranked.drift, ranked.steps()))
}

test "trying every set finds the same best ones" (wishes: Wishes, limit: Pixels, count: Few) {
  choices = wishes.map(wish => choices_for(F64(wish.tenths) / 10.0, F64(wish.angle), 4))
  rule = Test { dpi: 254, limit: beats.Millimeters.units(100 * limit), order: 3 }
  expect found(choices, rule, count) == all_passing(choices, rule).first_items(count)
}

test "so it does for the four process angles, where most sets fail" {
  choices = [15.0, 75.0, 0.0, 45.0].map(angle => choices_for(13.3, angle, 6))
  rule = Test { dpi: 600, limit: 3, order: 3 }
  passing = all_passing(choices, rule)
  expect 3 < passing.size < 300
  expect found(choices, rule, 3) == passing[..3]
  expect found(choices, rule, 9999) == passing
}

test "a near cancellation that the sieve can't see is still refused" {
  steps: List<Int> = [14_998, 14_999, 15_000]
  choices = steps.map(x => Choices([Grid { screen: Screen { x, y: 0 }, drift: 0 }]))

  // The pairs beat at 2.25e8 pixels, and all three at 1.69e12. This limit is 1e11.
  expect best_sets(choices, Test { dpi: 254, limit: 10_000_000_000, order: 3 }, 1, 1h).best.size
    == 1
  expect best_sets(choices, Test { dpi: 254, limit: 10_000_000_000, order: 4 }, 1, 1h).best
    .is_empty()
}

test "a search that runs out of time says so, and keeps what it had found" {
  choices = [0.0, 45.0].map(angle => choices_for(10.0, angle, 3))
  rule = Test { dpi: 254, limit: 99, order: 2 }
  whole = best_sets(choices, rule, 5, 1s)
  expect whole.best.size == 5 and not whole.is_cut_short

  // The clock is read at the start, and then before each grid but an ink's first.
  start = Clock.monotonic()
  for passed in [0s, 1s, 1s] { Clock.monotonic.answer_next(start + passed) }
  part = best_sets(choices, rule, 5, 1s)
  expect part.is_cut_short and part.best.map(ranked => ranked.steps()) == [whole.best[0].steps()]
}
