// The command line's options, and the request that they make.

import cli
import ./band_limits
import ./beats { Test }
import ./counts { Count, SetNumber }
import ./failures { Failure }
import ./grids
import ./inks
import ./keeps
import ./lengths { Dpi, Millimeters }
import ./plans { Request }
import ./sums

// Chooses whole-number dot grids for several inks, and tests their overlap for bands.
// Given the inks' separations, it also screens them into films.
// An INK is NAME:SPACING:ANGLE or NAME:SPACING:ANGLE:COLOR. For example:
//   halftone --dpi 600 cyan:45lpi:15 black:45lpi:45 ochre:0.6mm:75:#cc7722
pub data Options {
  inks: List<Text>,
  dpi: Dpi,  // the printer's resolution
  limit: Length?,  // how far apart bands may be (default: 5 times the widest dot spacing)
  order: sums.Order = 3,  // how many frequencies a tested sum may have
  spacing_tolerance: grids.SpacingTolerance = 10.0,  // how much a spacing may change
  angle_tolerance: grids.AngleTolerance = 5.0,  // how much an angle may change
  keeps: List<Text> = [],  // an ink whose screen is already burned, and the step on its film
  sets: Count = 3,  // how many sets to recommend
  beats: Count = 3,  // how many beats, and exact cancellations, to list for a set
  grids: Count = 2000,  // how many of each ink's nearest grids to try
  search_time: Duration = 30s,  // when to settle for the best sets so far
  proof: cli.File?,  // where to save the proof image (default: halftone-proof.png)
  separations: List<Text> = [],  // an ink's gray PGM or PNG picture, to make a film of
  width: Length? = none,  // how wide the picture is on the films
  set_number: SetNumber? = none,  // which recommended set the films use (default: 1)
  films: cli.File?,  // where to save the films (default: here)
  may_replace: Bool = false,  // let the films replace files that have their names
}
  where inks.size >= 2, "give at least two inks, as in cyan:45lpi:15 black:45lpi:45",
    separations.size == 0 or width is not none, "--separation needs --width",
    separations.size > 0 or width is none, "--width needs a --separation",
    separations.size > 0 or set_number is none, "--use needs a --separation",
    separations.size > 0 or films is none, "--films needs a --separation",
    separations.size > 0 or not may_replace, "--replace needs a --separation"

Options is cli.Cli {
  inks as "INK",
  limit as "--limit MM",
  spacing_tolerance as "--spacing-tolerance PERCENT",
  angle_tolerance as "--angle-tolerance DEGREES",
  keeps as "--keep INK:X,Y",
  separations as "--separation INK:FILE",
  width as "--width MM",
  set_number as "--use N",
  films as "--films FOLDER",
  may_replace as "--replace"
}

pub fn Options.chosen_set(self) -> SetNumber { @set_number else 1 }

type Length = Millimeters where it > 0, "has to be above 0"

pub fn request_of(options: Options) -> Request {
  claim if succeeds {
    result.test.dpi == options.dpi and result.test.order == options.order
  }

  claim if succeeds and options.limit is some(limit) { result.test.limit == limit }
  claim if succeeds and options.limit is none {
    band_limits.is_default_limit(result.test.limit, result.inks)
  }

  claim if succeeds {
    result.tolerance.percent == options.spacing_tolerance
      and result.tolerance.degrees == options.angle_tolerance
      and result.set_count == options.sets
      and result.grid_count == options.grids
      and result.search_time == options.search_time
  }

  claim if succeeds { are_read_from(result.inks, options.inks, options.dpi) }
  claim if succeeds { keeps.are_kept_by(result.inks, options.keeps) }

  var wanted = List<inks.Ink>()
  for word in options.inks {
    ink = inks.parse(word, options.dpi) catch problem {
      fail Failure { trouble: :bad_request, message: "{word}: {problem.message}" }
    }

    wanted.push(ink)
  }

  for word in options.keeps {
    keeps.apply(word, edit wanted) catch problem {
      fail Failure { trouble: :bad_request, message: "--keep {word}: {problem.message}" }
    }
  }

  Request {
    inks: wanted,
    test: Test {
      dpi: options.dpi,
      limit: options.limit else band_limits.default_limit(wanted),
      order: options.order,
    },
    tolerance: grids.Tolerance {
      percent: options.spacing_tolerance,
      degrees: options.angle_tolerance,
    },
    set_count: options.sets,
    grid_count: options.grids,
    search_time: options.search_time,
  }
}

spec fn are_read_from(wanted: [inks.Ink], words: [Text], dpi: Dpi) -> Bool {
  wanted.size == words.size and every at, word in words {
    inks.parse(word, dpi) returns ink
      and identical(inks.Ink { ..ink, kept: wanted[at].kept }, wanted[at])
  }
}
