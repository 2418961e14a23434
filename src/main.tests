// What the tests of the whole command share. Those are in end_to_end/, with a file for each
// subject.

import server/scenarios { run_command, write_file }

// Requests for sets.
pub const process = "--dpi 600 cyan:45lpi:15 magenta:45lpi:75 black:45lpi:45"
pub const duo = "--dpi 300 --sets 2 --beats 1 teal:30lpi:15 black:30lpi:45"

pub const burned = "--dpi 600 --keep cyan:13,4 --keep magenta:3,15 --keep black:11,10 "
  + "cyan:40lpi:15 magenta:40lpi:75 yellow:40lpi:0 black:40lpi:45"

// Requests for films. `small_job` still needs a --separation.
pub const both_films =
  "--width 5 --films out --separation black:b.pgm --separation teal:t.pgm {duo}"

pub const small_job = "--width 5 --dpi 50 --sets 1 a:9lpi:0 b:9lpi:45"

// Separations.
pub const ramp = "P2\n# a ramp\n4 2\n255\n0 85 170 255\n255 170 85 0\n"
pub const blocks = "P2\n4 2\n1000\n500 500 500 500\n0 0 1000 1000\n"

// What follows the path of a film that a run didn't make.
pub const caution = "wasn't made by this run, and may be from another set: check its label."

pub fn with_tool(scene: fn()) { scenarios.run(main, autostart: false, scene) }

pub fn with_separations(scene: fn()) {
  with_tool(() => {
    write_file("t.pgm", ramp)
    write_file("b.pgm", blocks)
    scene()
  })
}

pub fn titles(arguments: Str) -> List<Text> {
  output = run_command(arguments).stdout
  output.lines()
    .filter(line => line.starts_with("SET") or line.starts_with("REJ"))
    .map(line => "{line.cut(':').0}")
}

// Returns what's printed before any films. `sections` has the sets and the advice.
pub fn whole_report(
  dpi: Int,
  limit: Str,
  sections: Str,
  order: Int = 3,
  proof_file: Str = "halftone-proof.png",
) -> Text {
  """
    At {dpi} dpi, with bands at most {limit} mm apart, testing sums of up to {order} frequencies.
    A step is (right, up) in printer pixels. In a sum, ink(m,n) is m times that ink's frequency
    along its step, plus n times the one across it.

    {sections}

    The proof image is in {proof_file}.

    """
}

// Runs a request that has to be refused with no report and nothing written, and returns the
// message.
pub fn refusal_of(arguments: Str, exit_code: Int = 2) -> Text {
  contents = disk_contents()
  result = run_command(arguments)
  expect result.exit_code == exit_code and result.stdout == ""
  expect disk_contents() == contents
  result.stderr
}

fn disk_contents() -> (Map<Text, List<u8>>, Map<Text, Bool>) {
  scenarios.main_host().edit_disk(disk => (disk.files, disk.folders))
}
