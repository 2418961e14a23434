import ./helpers { ink_of, limit_of, period_in_mm, pixels_in_mm }
import ./sums

type Tenths = Int where 60 <= it <= 140
type Angle = Int where 0 <= it < 90
data Wish { tenths: Tenths, angle: Angle }
type Wishes = List<Wish> where 2 <= it.size <= 3
type Pixels = Int where 15 <= it <= 150
type Few = Int where 1 <= it <= 6

fn choices_near(spacing: F64, angle: F64, count: Size) -> Choices {
  grids.nearest(ink_of(spacing, angle), grids.Tolerance { percent: 20.0, degrees: 15.0 }, count)
}

fn all_sets(choices: [Choices]) -> List<List<Grid>> {
  var sets: List<List<Grid>> = [[]]
  for offered in choices {
    sets = sets.flat_map(set => offered.grids.map(grid => set + [grid]))
  }

  sets
}

// Puts every set to the exact test, and sorts those that pass.
fn all_passing(choices: [Choices], rule: Test) -> List<(Int, List<(Int, Int)>)> {
  all_sets(choices)
    .filter(set => beats.approve(set.map(grid => grid.screen), rule) is not none)
    .map(
      set => (
        Int(set.sum(grid => grid.drift)),
        set.map(grid => (Int(grid.screen.x), Int(grid.screen.y))),
      )
    )
    .sorted()
}

fn found(choices: [Choices], rule: Test, count: Count) -> List<(Int, List<(Int, Int)>)> {
  best_sets(choices, rule, count, 1h).best.map(ranked => (ranked.drift, ranked.steps()))
}

test "trying every set finds the same best ones" (wishes: Wishes, limit: Pixels, count: Few) {
  set_time_limit(120s)
  choices = wishes.map(wish => choices_near(F64(wish.tenths) / 10.0, F64(wish.angle), 4))
  rule = limit_of(pixels_in_mm(limit), each(2..=5))
  expect found(choices, rule, count) == all_passing(choices, rule).first_items(count)
}

test "the search agrees with trying every set for the four process angles, where most fail" {
  choices = [15.0, 75.0, 0.0, 45.0].map(angle => choices_near(13.3, angle, 6))
  rule = Test { dpi: 600, limit: 3, order: 3 }
  passing = all_passing(choices, rule)
  expect 3 < passing.size < 300
  expect found(choices, rule, 3) == passing[..3]
  expect found(choices, rule, 9999) == passing
}

test "the search agrees with trying every set for wide dots, where only exact cancellations pass" {
  var choices = [(70.5, 14.5), (72.0, 73.7), (72.6, 45.0)].map(
    ((spacing, angle)) => choices_near(spacing, angle, 8)
  )
  choices.insert(each(0..=3), choices_near(72.0, 0.0, 3))
  rule = limit_of(36, 3)
  passing = all_passing(choices, rule)
  expect 2 < passing.size < 30
  expect found(choices, rule, 2) == passing[..2]
  expect found(choices, rule, 9999) == passing
}

// Returns the tightest limit that half of the sets pass, so that there are close calls both ways.
fn middling_limit(choices: [Choices], order: sums.Order) -> Test {
  slowest = all_sets(choices)
    .map(set => beats.survey(set.map(grid => grid.screen), limit_of(1, order)).near[0])
    .sorted_by(beat => beat.period())
  limit_of(period_in_mm(slowest[slowest.size / 2]) + 0.001, order)
}

fn check_against_every_set(choices: [Choices], order: sums.Order) {
  rule = middling_limit(choices, order)
  passing = all_passing(choices, rule)
  expect 2 < passing.size < all_sets(choices).size
  expect found(choices, rule, 2) == passing[..2]
  expect found(choices, rule, 9999) == passing
}

test "the search agrees with trying every set for two inks at every order" {
  choices = [choices_near(13.3, 15.0, 4), choices_near(11.0, 50.0, 3)]
  check_against_every_set(choices, each(2..=sums.max_order))
}

test "the search agrees with trying every set for three inks at every order" {
  choices = [choices_near(13.3, 15.0, 3), choices_near(13.3, 75.0, 2), choices_near(12.0, 40.0, 2)]
  check_against_every_set(choices, each(2..=sums.max_order))
}

test "a near cancellation that the sieve can't see is still refused" {
  steps: List<Int> = [14_998, 14_999, 15_000]
  copies = each(1, 2)  // The sieve is only used if there's a choice.
  choices = steps.map(x => {
    grid = Grid { screen: Screen { x, y: 0 }, drift: 0 }
    Choices { grids: List.filled(copies, grid), has_more: false }
  })

  // The pairs beat at 2.25e8 pixels, and all three at 1.69e12. This limit is 1e11.
  expect best_sets(choices, limit_of(10_000_000_000, 3), 1, 1h).best.size == 1
  expect best_sets(choices, limit_of(10_000_000_000, 4), 1, 1h).best.is_empty()
}

test "a search that runs out of time says so, and keeps what it had found" {
  choices = [0.0, 45.0].map(angle => choices_near(10.0, angle, 3))
  rule = limit_of(99, 2)
  whole = best_sets(choices, rule, 5, 1s)
  expect whole.best.size == 5 and not whole.is_cut_short

  // The clock is read at the start, and then before each grid but an ink's first.
  start = Clock.monotonic()
  for passed in [0s, 1s, 1s] { Clock.monotonic.answer_next(start + passed) }
  part = best_sets(choices, rule, 5, 1s)
  expect part.is_cut_short and part.best.map(ranked => ranked.steps()) == [whole.best[0].steps()]
}
