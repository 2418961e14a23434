// Reads the steps of screens that are already burned, such as `teal:10,-3`.

import ./inks { Ink }
import ./screens { Reach, Screen }

pub data Keep { name: Text, screen: Screen }

pub table Problem | message: Str {
  bad_form        | "write it as INK:X,Y, as in teal:10,-3"
  bad_step        | "a step is two whole numbers from -15000 to 15000, not both zero, as in 10,-3"
  unknown_ink     | "no ink has that name"
  kept_twice      | "that ink is already kept"
}

pub fn parse(word: Str) -> Keep {
  (name, some(step)) = word.cut(':') else fail Problem.bad_form
  Keep { name, screen: parse_step(step) else fail Problem.bad_step }
}

fn parse_step(text: Str) -> Screen? {
  (right, some(up)) = text.cut(',') else return none
  x = try Reach.of(try right.to_int())
  y = try Reach.of(try up.to_int())
  if x == 0 and y == 0 { none } else { Screen { x, y } }
}

// Whether each word's ink is kept on that word's step, and no other ink is kept.
pub spec fn are_kept_by(wanted: [Ink], words: [Text]) -> Bool {
  every word in words {
    any ink in wanted { is_kept_by(ink, word) }
  }
    and every ink in wanted {
      ink.kept is none or any word in words { is_kept_by(ink, word) }
    }
}

spec fn is_kept_by(ink: Ink, word: Str) -> Bool {
  parse(word) returns keep and ink.name == keep.name and ink.kept == keep.screen
}

// Keeps the ink that `word` names on its step.
pub fn apply(word: Str, edit wanted: List<Ink>) {
  keep = parse(word)
  at = wanted.find_where(ink => ink.name == keep.name) else fail Problem.unknown_ink
  if wanted[at].kept is not none { fail Problem.kept_twice }

  wanted[at].kept = keep.screen
}
