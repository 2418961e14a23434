// Chooses a grid for each ink, so that the set passes the test and drifts as little as it can.

import ./beats { Approved, Test }
import ./grids { Grid }
import ./screens { Screen }
import ./sieve { Sieve }

pub type Count = Int where it >= 1, "has to be at least 1"

// One ink's grids, with the least drift first.
pub type Choices = List<Grid> where it.size > 0

// `drift` is the total of the grids' drifts.
pub data Ranked { approved: Approved, drift: Int }

// If the search was cut short, `best` is only the best of the sets that it reached.
pub data Outcome { best: List<Ranked>, is_cut_short: Bool }

// Whether `set` has one screen for each ink, and each is from that ink's own choices.
pub spec fn is_chosen_from(set: [Screen], choices: [Choices]) -> Bool {
  set.size == choices.size and every ink, screen in set { is_offered(choices[ink], screen) }
}

spec fn is_offered(grids: [Grid], screen: Screen) -> Bool {
  any grid in grids { grid.screen == screen }
}

// Finds the `count` passing sets that drift least, with the best first. Most searches take less
// than a second, but the work can grow exponentially with the number of inks, so there's a time
// limit.
pub fn best_sets(choices: [Choices], test: Test, count: Count, time: Duration) -> Outcome {
  claim every ranked in result.best { beats.has_no_coarse_beat(ranked.approved.set, test) }
  claim every ranked in result.best { is_chosen_from(ranked.approved.set, choices) }

  // If there's only one set to choose, and it passes, it's never missed.
  claim if choices.all(grids => grids.size == 1)
      and beats.has_no_coarse_beat(choices.map(grids => grids[0].screen), test) {
    result.best.size == 1 and not result.is_cut_short
  }

  deadline = Clock.monotonic() + time
  var search = Search {
    test,
    count,
    deadline,
    choices: proof_only(choices),
    set: choices.map(grids => grids[0].screen),
  }

  if choices.all(grids => grids.size == 1) {
    // There's nothing to search for, so the sieve's floats get no say.
    search.offer(choices.sum(grids => grids[0].drift))
  } else {
    open = List.filled_by(choices.size, ink => Open { ink, grids: choices[ink] })
    search.complete(open, Sieve(test), 0)
  }

  Outcome { best: search.best, is_cut_short: search.is_cut_short }
}

// `set` is the one being tried. An ink's place in it means nothing while that ink is open.
type Search {
  test: Test,
  count: Count,
  deadline: MonotonicTime,
  choices: ProofOnly<List<Choices>>,
  set: List<Screen>,
  best: List<Ranked> = [],
  is_cut_short: Bool = false,
}
  claim every ranked in @best { ranked.approved.test == @test }
  claim is_chosen_from(@set, @choices)
  claim every ranked in @best { is_chosen_from(ranked.approved.set, @choices) }

// An ink that has no grid yet, with those that the choices so far haven't ruled out.
data Open { ink: Size, grids: Choices }

spec fn Open.is_within(self, choices: [Choices]) -> Bool {
  @ink < choices.size and every grid in @grids { choices[@ink].has(grid) }
}

// Tries each way to give the open inks a grid. The other inks have drifted by `drift`.
fn Search.complete(edit self, open: [Open], sieve: Sieve, drift: Int) {
  proved require every each in open { each.is_within(@choices) }
  claim @test == old @test and @choices == old @choices

  // Starting with the ink that has the fewest grids left finds dead ends soonest.
  next = open.find_min_by(each => each.grids.size) else return @offer(drift)
  least_of_others = open.sum(each => each.grids[0].drift) - open[next].grids[0].drift
  for at, grid in open[next].grids {
    slack = @drift_to_beat() - (drift + grid.drift + least_of_others)
    if slack < 0 { return }

    // The first grid is tried even if time is up, so the nearest set is always found if it passes.
    if at > 0 and Clock.monotonic() >= @deadline {
      @is_cut_short = true
      return
    }

    @set[open[next].ink] = grid.screen
    finer = sieve.adding(grid.screen)
    if narrowed(open, next, finer, slack) is some(rest) {
      @complete(rest, finer, drift + grid.drift)
    }
  }
}

// Returns the open inks apart from `chosen`, without the grids that the sieve rules out or that
// would add more than `slack` to the drift. Returns none if that leaves an ink with no grid.
fn narrowed(open: [Open], chosen: Size, sieve: Sieve, slack: Int) -> List<Open>? {
  claim if result is some(left) {
    every each in left {
      any was in open {
        was.ink == each.ink and every grid in each.grids { was.grids.has(grid) }
      }
    }
  }

  var rest = List<Open>()
  for at, each in open {
    if at == chosen { continue }

    least = each.grids[0].drift
    grids =
      each.grids.filter(grid => grid.drift - least <= slack and not sieve.rules_out(grid.screen))
    rest.push(Open { ink: each.ink, grids: try Choices.of(grids) })
  }

  rest
}

fn Search.drift_to_beat(self) -> Int {
  if @best.size < @count { Int.max_value() } else { @best[@count - 1].drift }
}

fn Search.offer(edit self, drift: Int) {
  approved = beats.approve(@set, @test) else return
  ranked = Ranked { approved, drift }
  @best.insert(@best.partition_point(other => other.is_before(ranked)), ranked)
  if @best.size > @count { _ = @best.pop() }
}

// Ties go by the steps, so that asking for more sets never reorders the first ones.
fn Ranked.is_before(self, other: Ranked) -> Bool {
  (@drift, @steps()) < (other.drift, other.steps())
}

fn Ranked.steps(self) -> List<(Int, Int)> {
  @approved.set.map(screen => (Int(screen.x), Int(screen.y)))
}
