// Writes a plan as text.

import unicode
import ./beats { Beat, Survey }
import ./cells
import ./counts { Count }
import ./grids
import ./inks { Ink }
import ./lengths { Dpi, mm_per_inch }
import ./plans { Plan, Request }
import ./screens { Screen }
import ./sums { Weight }

// Each list of sums is cut to `shown` lines.
pub fn write(plan: Plan, shown: Count) -> Text {
  request = plan.request
  var sections: List<Text> = [heading(request.test)]
  for at, ranked in plan.recommended {
    set = ranked.approved.set
    percent = F64(ranked.drift) / F64(request.inks.size) / 1e4
    title = "SET {at + 1}: recommended, {percent.to_fixed(1)}% from what you asked for"
    sections.push(describe(title, set, beats.survey(set, request.test), request, shown))
  }

  var rejected_beats = List<Beat>()
  if plan.rejected is some(set) {
    title = "REJECTED: the nearest grids make bands that are too coarse"
    survey = beats.survey(set, request.test)
    sections.push(describe(title, set, survey, request, shown))
    rejected_beats = take survey.near
  }

  sections.append(advice(plan, rejected_beats))
  sections.join("\n")
}

// Returns the sections that say why no set passed, and what the search left out.
fn advice(plan: Plan, rejected_beats: [Beat]) -> List<Text> {
  request = plan.request

  // Every set has such a beat, so none of the other advice could help.
  if rejected_beats.first_where(beat => is_clash_of_kept_inks(beat, request.inks)) is some(beat) {
    return [advice_on_kept_inks(beat, request)]
  }

  var sections = List<Text>()
  if plan.recommended.is_empty() {
    sections.push(
      "No set passed. Try other angles or spacings for the inks behind those bands, a higher\n"
        + "--limit, or a wider --spacing-tolerance or --angle-tolerance.\n"
    )
  }

  if plan.has_untried_grids {
    count = request.grid_count.with_noun("grid was", "grids were")
    remedy = if plan.is_cut_short { "" } else { " To try more, raise --grids." }
    sections.push("Only each ink's nearest {count} tried.{remedy}\n")
  }

  if plan.is_cut_short {
    sections.push(
      "The search stopped after {request.search_time}, so it may have missed sets that pass and are nearer.\n"
        + "To finish it, raise --search-time or lower --grids.\n"
    )
  }

  sections
}

fn is_clash_of_kept_inks(beat: Beat, wanted: [Ink]) -> Bool {
  beat.is_too_coarse and sums.inks_in(beat.weights).all(at => wanted[at].kept is not none)
}

fn advice_on_kept_inks(beat: Beat, request: Request) -> Text {
  apart = length(beat.period(), request.test.dpi)
  names = sums.inks_in(beat.weights).map(at => request.inks[at].name).join(", ")
  "No set passed. These kept screens make bands {apart} apart: {names}.\n"
    + "Raise --limit, or drop a --keep and burn that screen again.\n"
}

fn heading(test: beats.Test) -> Text {
  """
    At {test.dpi} dpi, with bands at most {test.limit} mm apart, testing sums of up to {test.order} frequencies.
    A step is (right, up) in printer pixels. In a sum, ink(m,n) is m times that ink's frequency
    along its step, plus n times the one across it.

    """
}

fn describe(title: Str, set: [Screen], survey: Survey, request: Request, shown: Count) -> Text {
  body = screen_table(set, request)
    + common_cell(set, request.test.dpi)
    + near_list(survey.near, request, shown)
    + exact_list(survey.exact, request.inks, shown)
  "{title}\n{indented(body)}"
}

fn screen_table(set: [Screen], request: Request) -> Text {
  var rows: List<List<Text>> = [["ink", "step", "tile", "lpi", "spacing", "", "angle"]]
  for at, screen in set {
    rows.push(screen_row(request.inks[at], screen, request.test.dpi))
  }

  unicode.format_table(rows, [:left, :left, :right, :right, :right, :right, :right, :right])
}

fn screen_row(ink: Ink, screen: Screen, dpi: Dpi) -> List<Text> {
  turn = grids.turn(ink, screen)
  [
    ink.name,
    "({screen.x}, {screen.y})",
    "{cells.common_cell([screen]).upright_width()} px",
    (F64(dpi) / screen.spacing()).to_fixed(2),
    length(screen.spacing(), dpi),
    "{signed(grids.stretch(ink, screen))}%",
    "{(ink.angle + turn).round_to(2).to_fixed(2)}°",
    "{signed(turn)}°",
  ]
}

fn common_cell(set: [Screen], dpi: Dpi) -> Text {
  cell = cells.common_cell(set)
  upright = cell.upright_width()
  upright_length = length(upright.to_float() else F64.infinity(), dpi)
  """
    Common cell: a square on the step ({cell.side.x}, {cell.side.y}), {length(cell.width(), dpi)} wide
    Common tile: an upright square of {upright} px, {upright_length} wide

    """
}

fn near_list(near: [Beat], request: Request, shown: Count) -> Text {
  rows = near[..min(shown, near.size)].map(beat => beat_row(beat, request))
  coarse_count = near.count(beat => beat.is_too_coarse)
  "Nearly cancel: the slowest {rows.size} of {near.size} beats, {coarse_count} over the limit\n"
    + indented(unicode.format_table(rows, [:right, :right, :left]))
}

fn beat_row(beat: Beat, request: Request) -> List<Text> {
  var row: List<Text> = [
    "{length(beat.period(), request.test.dpi)} apart",
    "at {beat.band_angle().round() % 180.0}°",
    sum_text(beat.weights, request.inks),
  ]

  if beat.is_too_coarse { row.push("TOO COARSE") }
  row
}

fn exact_list(exact: [List<Weight>], wanted: [Ink], shown: Count) -> Text {
  if exact.is_empty() { return "Cancel exactly: none\n" }

  var lines = exact[..min(shown, exact.size)].map(weights => sum_text(weights, wanted))
  if exact.size > shown { lines.push("and {exact.size - shown} more") }

  "Cancel exactly: no bands in register, but a slip shifts the color and a twist makes bands\n"
    + indented(lines.join("\n"))
}

fn sum_text(weights: [Weight], wanted: [Ink]) -> Text {
  sums.inks_in(weights)
    .map(at => "{wanted[at].name}({weights[at].along},{weights[at].across})")
    .join(" + ")
}

fn length(pixels: F64, dpi: Dpi) -> Text {
  mm = pixels * mm_per_inch / F64(dpi)
  if mm < 1e3 { return "{mm.to_fixed(3)} mm" }
  if mm < 1e6 { return "{(mm / 1e3).to_fixed(2)} m" }
  "over 1 km"
}

fn signed(number: F64) -> Text {
  rounded = number.round_to(1)
  if rounded > 0.0 { "+{rounded.to_fixed(1)}" } else { rounded.to_fixed(1) }
}

fn indented(text: Str) -> Text { text.lines().map(line => "  {line}\n").join("") }
