import ./helpers { inks_of, limit_of, request_for }
import ./lengths { Millimeters }

fn report_on(words: [Str], limit: Millimeters, order: sums.Order) -> Text {
  request = request_for(inks_of(words), limit_of(limit, order), percent: 3.0, degrees: 2.0)
  write(plans.make(request), 2)
}

test "a recommended set has its screens, its cell and its beats" {
  expect report_on(["red:1mm:-1", "blue:1.12mm:90"], 11, 2).split_text("\n\n").list()[1..] == [
    """
      SET 1: recommended, 1.8% from what you asked for
        ink   step      tile    lpi   spacing          angle
        red   (10, 0)  10 px  25.40  1.000 mm   0.0%   0.00°  +1.0°
        blue  (0, 11)  11 px  23.09  1.100 mm  -1.8%  90.00°   0.0°
        Common cell: a square on the step (110, 0), 11.000 mm wide
        Common tile: an upright square of 110 px, 11.000 mm wide
        Nearly cancel: the slowest 2 of 4 beats, 0 over the limit
          11.000 mm apart  at 90°  red(1,0) + blue(0,1)
           0.740 mm apart  at 48°  red(1,0) + blue(-1,0)
        Cancel exactly: none

      """,
  ]
}

test "a tilted cell and its upright tile each have their own width" {
  text = report_on(["red:0.632mm:18.4", "blue:0.632mm:71.6"], 9, 2)
  expect text.contains("Common cell: a square on the step (10, 10), 1.414 mm wide\n")
  expect text.contains("Common tile: an upright square of 20 px, 2.000 mm wide\n")
}

test "beats that are over the limit are counted even if they aren't listed" {
  expect report_on(["red:1mm:0", "blue:1.1mm:0"], 0.1, 2)
    .contains("the slowest 2 of 4 beats, 4 over the limit")
}

test "a beat names its own inks, however many there are" {
  words = ["a:0.2mm:0", "b:0.3mm:0", "c:0.4mm:0", "d:0.5mm:0", "e:1mm:0", "f:1.1mm:0"]
  expect report_on(words, 5, 2).contains("11.000 mm apart  at 90°  e(1,0) + f(-1,0)  TOO COARSE")
}

test "a set that fails is only shown as rejected, with the inks to blame" {
  text = report_on(["red:1mm:0", "blue:1.1mm:0"], 10.999, 2)
  expect text.contains("REJECTED")
    and text.contains("No set passed")
    and not text.contains("recommended")
  expect text.count("TOO COARSE") == 1 and text.contains("red(1,0) + blue(-1,0)  TOO COARSE")
}

test "sums that cancel exactly have a list of their own" {
  (near, exact) = report_on(["red:1mm:0", "blue:1mm:0"], 5, 4).cut_text("Cancel exactly")
  expect not near.contains("red(1,0) + blue(-1,0)")
  expect exact is some(list)
    and list.ends_with("\n    red(1,0) + blue(-1,0)\n    red(2,0) + blue(-2,0)\n    and 1 more\n")
}

test "a set may have no beats at all" {
  wanted = inks_of(["a:0.2mm:45", "b:0.2mm:45"])
  plan = plans.make(request_for(wanted, limit_of(0.1, 2), percent: 30.0, degrees: 0.0))
  expect write(plan, 2).contains("the slowest 0 of 0 beats, 0 over the limit\n  Cancel exactly: no")
}

expect length(25_400.0, 254) == "2.54 m"
expect length(F64.infinity(), 254) == "over 1 km"
expect signed(-0.01) == "0.0"

type Tenths = Int where 8 <= it <= 12
data Wish { tenths: Tenths, is_tilted: Bool, is_kept: Bool }
type Wishes = List<Wish> where 2 <= it.size <= 5
type Limit = Int where 1 <= it <= 14

// The names run backward, so that their order isn't the alphabet's.
fn Wish.ink(self, at: Int) -> Ink {
  angle = if @is_tilted { 16 } else { 0 }
  var ink = inks.parse("ink{9 - at}:{@tenths}e-1mm:{angle}", 254)
  if @is_kept {
    ink.kept = Screen { x: @tenths, y: if @is_tilted { 3 } else { 0 } }
  }

  ink
}

// With so few grids and no time, most of these reports would have both notices.
fn hurried_report(wanted: [Ink], limit: Limit) -> Text {
  rule = limit_of(Millimeters.units(1000 * limit), 3)
  request = request_for(wanted, rule, percent: 15.0, degrees: 10.0, grid_count: 2, search_time: 0s)
  write(plans.make(request), 1)
}

test "kept screens are blamed just when they'd fail alone, for their slowest beat" (
  wishes: Wishes,
  limit: Limit,
) {
  wanted = List.filled_by(wishes.size, at => wishes[at].ink(at))
  kept = wanted.filter(ink => ink.kept is not none)
  text = hurried_report(wanted, limit)
  alone = if kept.size >= 2 { hurried_report(kept, limit) } else { "" }
  row = alone.lines().first_where(line => line.ends_with("TOO COARSE")) else {
    expect not text.contains("kept") and text.contains("Try other") != text.contains("SET 1")
    return
  }

  apart = row.cut_text(" apart").0.trim()
  names = kept.map(ink => ink.name).filter(name => row.contains(name)).join(", ")
  expect not text.contains("Try other")
    and text.ends_with(
      "\n\nNo set passed. These kept screens make bands {apart} apart: {names}.\n"
        + "Raise --limit, or drop a --keep and burn that screen again.\n"
    )
}
