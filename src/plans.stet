// Turns what the user asked for into the sets that the report and the proof image show.

import ./beats { Test }
import ./counts { Count }
import ./grids { Choices, Tolerance }
import ./inks { Ink }
import ./screens { Screen }
import ./search { Ranked }
import ./sums

pub data Request {
  inks: List<Ink>,
  test: Test,
  tolerance: Tolerance,
  set_count: Count,
  grid_count: Count,  // For each ink.
  search_time: Duration,
}

// `rejected` has each ink's nearest grid, if that set fails the test. It shows what's in the way.
pub type Plan {
  pub readonly request: Request,
  pub readonly recommended: List<Ranked>,
  pub readonly rejected: List<Screen>?,
  pub readonly has_untried_grids: Bool,
  pub readonly is_cut_short: Bool,
}
  claim every ranked in @recommended {
    beats.has_no_coarse_beat(ranked.approved.set, @request.test)
  }
  claim if @rejected is some(set) { not beats.has_no_coarse_beat(set, @request.test) }
  claim every ranked in @recommended { @request.is_met_by(ranked.approved.set) }
  claim if @rejected is some(set) { @request.is_met_by(set) }
  // Any one ink's grids being left out is enough for the user to be told.
  claim @has_untried_grids == @request.inks.any(ink => @request.leaves_out_grids(ink))

// Whether `set` has one screen for each ink, in the inks' order, and within that ink's tolerances.
// A kept ink's has to be the one that it's kept on.
spec fn Request.is_met_by(self, set: [Screen]) -> Bool {
  set.size == @inks.size and every at, screen in set {
    @tolerance.allows(@inks[at], screen) and @inks[at].may_use(screen)
  }
}

spec fn Request.leaves_out_grids(self, ink: Ink) -> Bool {
  ink.kept is none and grids.nearest(ink, @tolerance, @grid_count).has_more
}

spec fn have_distinct_names(wanted: [Ink]) -> Bool {
  every at, ink in wanted {
    every earlier in wanted[..at] { earlier.name != ink.name }
  }
}

spec fn Request.has_grid_for(self, ink: Ink) -> Bool {
  if ink.kept is some(screen) { return @tolerance.allows(ink, screen) }

  grids.nearest(ink, @tolerance, @grid_count).grids.size > 0
}

spec fn Request.keeps_all_of(self, set: [Screen]) -> Bool {
  set.size == @inks.size and every at, ink in @inks { ink.kept == set[at] }
}

spec fn Plan.has_only(self, set: [Screen]) -> Bool {
  @recommended.size == 1 and @recommended[0].approved.set == set and @rejected is none
}

pub type Refusal = repeated_name(Text) | too_many_sums | no_grid(name: Text, is_kept: Bool)

pub fn make(request: Request) -> Plan {
  claim if succeeds { identical(result.request, request) }

  // A request is only refused for cause, and a mistake in it is reported before a lack of grids.
  claim if sums.are_too_many(request.inks.size, request.test.order) {
    fails Refusal.too_many_sums
  } else if not have_distinct_names(request.inks) {
    fails Refusal.repeated_name(_)
  } else if request.inks.any(ink => not request.has_grid_for(ink)) {
    fails Refusal.no_grid(_, _)
  } else {
    succeeds
  }

  // If all of a passing set's steps are kept, the plan has just that set.
  claim every set: List<Screen> {
    if succeeds and request.keeps_all_of(set) and beats.has_no_coarse_beat(set, request.test) {
      result.has_only(set)
    }
  }

  // The plan has every set that the search kept, and knows if the search stopped early.
  claim if succeeds {
    last search.best_sets returned found
      and result.recommended == found.best
      and result.is_cut_short == found.is_cut_short
  }

  if sums.are_too_many(request.inks.size, request.test.order) { fail Refusal.too_many_sums }
  if first_repeated_name(request.inks) is some(name) { fail Refusal.repeated_name(name) }

  var choices = List<Choices>(), has_untried_grids = false
  for at, ink in request.inks {
    invariant has_untried_grids == request.inks[..at].any(done => request.leaves_out_grids(done))
    invariant every done in request.inks[..at] { request.has_grid_for(done) }
    invariant choices.size == at
    invariant every done, offered in choices {
      offered.grids.size > 0 and (request.inks[done].kept is none or offered.grids.size == 1)
    }

    invariant every done, offered in choices {
      every grid in offered.grids {
        request.tolerance.allows(request.inks[done], grid.screen)
          and request.inks[done].may_use(grid.screen)
      }
    }

    next = grids.choices_for(ink, request.tolerance, request.grid_count)
    if next.grids.is_empty() { fail Refusal.no_grid(ink.name, ink.kept is not none) }
    if next.has_more { has_untried_grids = true }
    choices.push(next)
  }

  nearest = choices.map(offered => offered.grids[0].screen)
  prove every set: List<Screen> {
    if request.keeps_all_of(set) { nearest == set }
  }

  outcome = search.best_sets(choices, request.test, request.set_count, request.search_time)
  Plan {
    request,
    recommended: outcome.best,
    rejected: if beats.approve(nearest, request.test) is none { nearest } else { none },
    has_untried_grids,
    is_cut_short: outcome.is_cut_short,
  }
}

fn first_repeated_name(wanted: [Ink]) -> Str? {
  claim (result is none) == have_distinct_names(wanted)

  for at, ink in wanted {
    if wanted[..at].any(earlier => earlier.name == ink.name) { return ink.name }
  }

  none
}
