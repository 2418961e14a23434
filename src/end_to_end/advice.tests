// What the report says after its sets: why none passed, and what the search left out.

import server/scenarios { run_command, write_file }
import ../main { burned, process, titles, whole_report, with_tool }

test "it says what it left out, for each reason, whether or not it found a set" with scenarios {
  (limit, exit_code) = each((50, 0), (1, 1))
  (grid_count, has_untried_grids) = each((2, true), (99, false))
  (time, is_cut_short) = each(("0s", true), ("1m", false))
  with_tool(() => {
    result = run_command("{process} --limit {limit} --grids {grid_count} --search-time {time}")
    expect result.exit_code == exit_code
    expect result.stdout.contains("grids were tried") == has_untried_grids
    expect result.stdout.contains("The search stopped") == is_cut_short
    expect result.stdout.contains("lower --grids") == is_cut_short
    expect result.stdout.contains("raise --grids") == (has_untried_grids and not is_cut_short)
    expect result.stdout.contains("were tried.\n\n") == (has_untried_grids and is_cut_short)
  })
}

test "with no time to search, it still judges the nearest grids, and says that it stopped"
    with scenarios {
  with_tool(() => {
    expect titles("{process} --search-time 0s") == ["REJECTED"]
    expect titles("{process} --search-time 0s --limit 50") == ["SET 1"]
    expect run_command("{process} --search-time 0s").stdout.contains("The search stopped after 0s")
    expect not run_command(process).stdout.contains("The search stopped")
  })
}

test "the advice comes first, then the notice about grids, then the one about time" with scenarios {
  with_tool(() => {
    result = run_command("--beats 1 --grids 2 --search-time 0s {process}")
    expect result.exit_code == 1
      and result.stdout == whole_report(
        600,
        "2.823",
        """
          REJECTED: the nearest grids make bands that are too coarse
            ink      step       tile    lpi   spacing          angle
            cyan     (13, 3)  178 px  44.97  0.565 mm  +0.1%  12.99°  -2.0°
            magenta  (3, 13)  178 px  44.97  0.565 mm  +0.1%  77.01°  +2.0°
            black    (9, 9)    18 px  47.14  0.539 mm  -4.5%  45.00°   0.0°
            Common cell: a square on the step (801, 801), 47.955 mm wide
            Common tile: an upright square of 1602 px, 67.818 mm wide
            Nearly cancel: the slowest 1 of 76 beats, 1 over the limit
              47.955 mm apart  at 45°  cyan(1,0) + magenta(-1,0) + black(0,1)  TOO COARSE
            Cancel exactly: none

          No set passed. Try other angles or spacings for the inks behind those bands, a higher
          --limit, or a wider --spacing-tolerance or --angle-tolerance.

          Only each ink's nearest 2 grids were tried.

          The search stopped after 0s, so it may have missed sets that pass and are nearer.
          To finish it, raise --search-time or lower --grids.
          """,
      )
  })
}

test "if kept screens band with each other, the advice is about them" with scenarios {
  with_tool(() => {
    result = run_command("--beats 1 --grids 2 --limit 2.5 {burned}")
    expect result.exit_code == 1 and result.stdout.ends_with("""
        Nearly cancel: the slowest 1 of 184 beats, 3 over the limit
          3.238 mm apart  at 79°  magenta(1,0) + yellow(0,-1)  TOO COARSE
        Cancel exactly: none

      No set passed. These kept screens make bands 2.978 mm apart: cyan, magenta, black.
      Raise --limit, or drop a --keep and burn that screen again.

      The proof image is in halftone-proof.png.

      """)
  })
}

test "kept screens that band in a sum of four are blamed, and get no films" with scenarios {
  with_tool(() => {
    write_file("t.pgm", "P2\n2 1\n2\n0 1\n")
    result = run_command(
      "--dpi 600 --order 4 --beats 1 --keep cyan:12,4 --keep magenta:4,12 --keep yellow:13,0 "
        + "--width 25.4 --separation cyan:t.pgm cyan:45lpi:15 magenta:45lpi:75 yellow:45lpi:0"
    )
    expect result.exit_code == 1 and result.stderr.contains("no films")
    expect result.stdout == whole_report(
      600,
      "2.823",
      """
        REJECTED: the nearest grids make bands that are too coarse
          ink      step      tile    lpi   spacing          angle
          cyan     (12, 4)  40 px  47.43  0.535 mm  -5.1%  18.43°  +3.4°
          magenta  (4, 12)  40 px  47.43  0.535 mm  -5.1%  71.57°  -3.4°
          yellow   (13, 0)  13 px  46.15  0.550 mm  -2.5%   0.00°   0.0°
          Common cell: a square on the step (260, 260), 15.566 mm wide
          Common tile: an upright square of 520 px, 22.013 mm wide
          Nearly cancel: the slowest 1 of 292 beats, 1 over the limit
            11.007 mm apart  at 90°  cyan(1,0) + magenta(0,-1) + yellow(-2,0)  TOO COARSE
          Cancel exactly: none

        No set passed. These kept screens make bands 11.007 mm apart: cyan, magenta, yellow.
        Raise --limit, or drop a --keep and burn that screen again.
        """,
      order: 4,
    )
  })
}

test "if kept screens only band with a new ink, it's the usual advice" with scenarios {
  with_tool(() => {
    result = run_command("--beats 1 --grids 1 {burned}")
    expect result.exit_code == 1 and result.stdout.ends_with("""
      No set passed. Try other angles or spacings for the inks behind those bands, a higher
      --limit, or a wider --spacing-tolerance or --angle-tolerance.

      Only each ink's nearest 1 grid was tried. To try more, raise --grids.

      The proof image is in halftone-proof.png.

      """)
  })
}
