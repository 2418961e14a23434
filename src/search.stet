// Chooses a grid for each ink, so that the set passes the test and drifts as little as it can.

import ./beats { Approved, Test }
import ./counts { Count }
import ./grids { Choices, Grid }
import ./screens { Screen }
import ./sieve { Sieve }

// `drift` is the total of the grids' drifts.
pub data Ranked { approved: Approved, drift: Int }

// If the search was cut short, `best` is only the best of the sets that it reached.
pub data Outcome { best: List<Ranked>, is_cut_short: Bool }

// Whether `set` has one screen for each ink, and each is from that ink's own choices.
pub spec fn is_chosen_from(set: [Screen], choices: [Choices]) -> Bool {
  set.size == choices.size and every ink, screen in set { is_offered(choices[ink].grids, screen) }
}

spec fn is_offered(grids: [Grid], screen: Screen) -> Bool {
  any grid in grids { grid.screen == screen }
}

// Finds the `count` passing sets that drift least, with the best first. Most searches take less
// than a second, but the work can grow exponentially with the number of inks, so there's a time
// limit.
pub fn best_sets(choices: [Choices], test: Test, count: Count, time: Duration) -> Outcome {
  require choices.all(offered => offered.grids.size > 0)
  claim every ranked in result.best { beats.has_no_coarse_beat(ranked.approved.set, test) }
  claim every ranked in result.best { is_chosen_from(ranked.approved.set, choices) }

  // If there's only one set to choose, and it passes, it's never missed.
  claim if choices.all(offered => offered.grids.size == 1)
      and beats.has_no_coarse_beat(choices.map(offered => offered.grids[0].screen), test) {
    result.best.size == 1 and not result.is_cut_short
  }

  deadline = Clock.monotonic() + time
  var search = Search {
    test,
    count,
    deadline,
    choices: proof_only(choices),
    set: choices.map(offered => offered.grids[0].screen),
    dead_ends: List.filled(choices.size, 0),
  }

  if choices.all(offered => offered.grids.size == 1) {
    // There's nothing to search for, so the sieve's floats get no say.
    search.offer(choices.sum(offered => offered.grids[0].drift))
  } else {
    open = List.filled_by(choices.size, ink => Open(ink, choices[ink].grids))
    search.complete(open, Sieve(test), 0)
  }

  Outcome { best: search.best, is_cut_short: search.is_cut_short }
}

// `set` is the one being tried. An ink's place in it means nothing while that ink is open.
type Search {
  test: Test,
  count: Count,
  deadline: MonotonicTime,
  choices: ProofOnly<List<Choices>>,
  set: List<Screen>,
  dead_ends: List<Int>,  // How often each ink has been left with no grid.
  best: List<Ranked> = [],
  is_cut_short: Bool = false,
}
  claim every ranked in @best { ranked.approved.test == @test }
  claim is_chosen_from(@set, @choices)
  claim every ranked in @best { is_chosen_from(ranked.approved.set, @choices) }

// An ink that has no grid yet. `left` has those that haven't been tried or ruled out, with the
// least drift first, and `center` is its nearest grid of all.
data Open { ink: Size, center: Screen, left: List<Untried> } where left.size > 0

// This grid and all those before it are within `radius` of the center, by `sieve.distance`.
data Untried { grid: Grid, radius: F64 }

fn Open.new(ink: Size, grids: [Grid]) -> Open {
  require grids.size > 0

  center = grids[0].screen
  var left = List<Untried>(), radius = 0.0
  for grid in grids {
    radius = max(radius, sieve.distance(center, grid.screen))
    left.push(Untried { grid, radius })
  }

  Open { ink, center, left }
}

spec fn Open.is_within(self, choices: [Choices]) -> Bool {
  @ink < choices.size and every untried in @left { choices[@ink].grids.has(untried.grid) }
}

spec fn Open.is_part_of(self, whole: Open) -> Bool {
  @ink == whole.ink and every untried in @left {
    any other in whole.left { other.grid == untried.grid }
  }
}

// Leaves out the grids that the sieve rules out or that would add more than `slack` to the drift.
// Returns none if that's all of them.
fn Open.narrowed(self, sieve: Sieve, slack: Int) -> Open? {
  claim if result is some(narrowed) { narrowed.is_part_of(self) }

  blocked = sieve.blocked_radius(@center)
  least = @left[0].grid.drift
  near = @left[..@left.partition_point(untried => untried.grid.drift - least <= slack)]
  unblocked = near[near.partition_point(untried => untried.radius < blocked)..]
  left = unblocked.filter(untried => not sieve.rules_out(untried.grid.screen))
  if left.is_empty() { none } else { Open { ink: @ink, center: @center, left } }
}

// Tries each way to give the open inks a grid. The other inks have drifted by `drift`.
fn Search.complete(edit self, take open: List<Open>, sieve: Sieve, drift: Int) {
  proved require every each in open { each.is_within(@choices) }
  claim @test == old @test and @choices == old @choices

  if open.is_empty() { return @offer(drift) }

  var is_first = true
  loop {
    invariant every each in open { each.is_within(@choices) }

    slack = @drift_to_beat() - (drift + open.sum(each => each.left[0].grid.drift))
    if slack < 0 { return }

    // The first grid is tried even if time is up, so the nearest set is always found if it passes.
    if not is_first and Clock.monotonic() >= @deadline {
      @is_cut_short = true
      return
    }

    // The inks that are hardest to fit go first, or their dead ends would be found again for each
    // grid of an easy one. The search only learns which those are as it goes, so it keeps asking.
    open.sort_by(each => (F64(each.left.size) / F64(1 + @dead_ends[each.ink]), each.ink))
    grid = open[0].left[0].grid
    @set[open[0].ink] = grid.screen
    finer = sieve.adding(grid.screen)
    if all_narrowed(open[1..], finer, slack, edit @dead_ends) is some(rest) {
      @complete(rest, finer, drift + grid.drift)
    }

    if open[0].left.size == 1 { return }

    _ = open[0].left.remove(0)
    is_first = false
  }
}

// Returns none if an ink is left with no grid, and counts that as one of its dead ends.
fn all_narrowed(open: [Open], sieve: Sieve, slack: Int, edit dead_ends: [Int]) -> List<Open>? {
  claim if result is some(narrowed) {
    every each in narrowed {
      any was in open { each.is_part_of(was) }
    }
  }

  var rest = List<Open>()
  for each in open {
    narrowed = each.narrowed(sieve, slack) else {
      dead_ends[each.ink] += 1
      return none
    }

    rest.push(narrowed)
  }

  rest
}

fn Search.drift_to_beat(self) -> Int {
  if @best.size < @count { Int.max_value() } else { @best[@count - 1].drift }
}

fn Search.offer(edit self, drift: Int) {
  approved = beats.approve(@set, @test) else return
  ranked = Ranked { approved, drift }
  @best.insert(@best.partition_point(other => other.is_before(ranked)), ranked)
  if @best.size > @count { _ = @best.pop() }
}

// Ties go by the steps, so that asking for more sets never reorders the first ones.
fn Ranked.is_before(self, other: Ranked) -> Bool {
  (@drift, @steps()) < (other.drift, other.steps())
}

fn Ranked.steps(self) -> List<(Int, Int)> {
  @approved.set.map(screen => (Int(screen.x), Int(screen.y)))
}
