// What the report says after its sets: why none passed, and what the search left out.

import server/scenarios { run_command }
import ../main { burned, process, titles, with_tool }

test "it says what it left out, for each reason, whether or not it found a set" with scenarios {
  (limit, exit_code) = each((50, 0), (1, 1))
  (grid_count, has_untried_grids) = each((2, true), (99, false))
  (time, is_cut_short) = each(("0s", true), ("1m", false))
  with_tool(() => {
    result = run_command("{process} --limit {limit} --grids {grid_count} --search-time {time}")
    expect result.exit_code == exit_code
    expect result.stdout.contains("grids were tried") == has_untried_grids
    expect result.stdout.contains("The search stopped") == is_cut_short
    expect result.stdout.contains("lower --grids") == is_cut_short
    expect result.stdout.contains("raise --grids") == (has_untried_grids and not is_cut_short)
    expect result.stdout.contains("were tried.\n\n") == (has_untried_grids and is_cut_short)
  })
}

test "with no time to search, it still judges the nearest grids, and says that it stopped"
    with scenarios {
  with_tool(() => {
    expect titles("{process} --search-time 0s") == ["REJECTED"]
    expect titles("{process} --search-time 0s --limit 50") == ["SET 1"]
    expect run_command("{process} --search-time 0s").stdout.contains("The search stopped after 0s")
    expect not run_command(process).stdout.contains("The search stopped")
  })
}

test "if kept screens band with each other, the advice is about them" with scenarios {
  with_tool(() => {
    result = run_command("--beats 1 --grids 2 --limit 2.5 {burned}")
    expect result.exit_code == 1 and result.stdout.ends_with("""
        Nearly cancel: the slowest 1 of 184 beats, 3 over the limit
          3.238 mm apart  at 79°  magenta(1,0) + yellow(0,-1)  TOO COARSE
        Cancel exactly: none

      No set passed. These kept screens make bands 2.978 mm apart: cyan, magenta, black.
      Raise --limit, or drop a --keep and burn that screen again.

      The proof image is in halftone-proof.png.

      """)
  })
}

test "if they only band with a new ink, it's the usual advice" with scenarios {
  with_tool(() => {
    result = run_command("--beats 1 --grids 1 {burned}")
    expect result.exit_code == 1 and result.stdout.ends_with("""
      No set passed. Try other angles or spacings for the inks behind those bands, a higher
      --limit, or a wider --spacing-tolerance or --angle-tolerance.

      Only each ink's nearest 1 grid was tried. To try more, raise --grids.

      The proof image is in halftone-proof.png.

      """)
  })
}
