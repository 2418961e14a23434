// Choosing sets, and the requests that get none.

import server/scenarios { run_command }
import ../main { process, refusal_of, titles, whole_report, with_tool }

test "it ranks sets, and says why the nearest grids aren't among them" with scenarios {
  with_tool(() => {
    result = run_command(process)
    expect result.exit_code == 0 and result.stderr == ""
    expect result.stdout.starts_with("At 600 dpi, with bands at most 2.823 mm apart")
    expect titles(process) == ["SET 1", "SET 2", "SET 3", "REJECTED"]
  })
}

test "the options reach the search and the report" with scenarios {
  with_tool(() => {
    // The nearest grids beat at √2 × (10/178 - 1/18) cycles a pixel, or every 47.9546 mm.
    expect titles("{process} --sets 1 --limit 47.954") == ["SET 1", "REJECTED"]
    expect titles("{process} --sets 1 --limit 47.955") == ["SET 1"]
    expect titles("{process} --sets 1 --order 2") == ["SET 1"]
    expect titles("{process} --spacing-tolerance 5 --angle-tolerance 2.05") == ["REJECTED"]
    expect run_command("{process} --sets 1 --beats 7").stdout.count("the slowest 7 of") == 2
    expect run_command("{process} --grids 2").stdout.contains("nearest 2 grids were tried")
  })
}

test "a long list of sets is printed in full" with scenarios {
  with_tool(() => {
    expect titles("{process} --limit 50 --sets 12") == List.filled_by(12, at => "SET {at + 1}")
  })
}

test "a count may be as large as an Int" with scenarios {
  with_tool(() => {
    most = Int.max_value()
    expect run_command(
      "--dpi 300 a:50lpi:0 b:50lpi:45 --sets {most} --beats {most} --grids {most}"
    ).exit_code == 0
  })
}

test "bands that a sum makes against the printer's own pixels count too" with scenarios {
  // The steps (2, 1), (2, 2) and (3, 0) add up to (59/60, -1/20) cycles a pixel. On whole pixels
  // that's the same wave as (-1/60, -1/20), whose bands are 19 pixels apart.
  with_tool(() => {
    result = run_command("--dpi 300 a:134lpi:27 b:106lpi:45 c:100lpi:0")
    expect result.exit_code == 1 and not result.stdout.contains("recommended")
    expect result.stdout.contains("1.606 mm apart  at 162°  a(1,0) + b(0,-1) + c(1,0)  TOO COARSE")
  })
}

test "bands exactly five spacings apart pass the default limit" with scenarios {
  with_tool(() => {
    result = run_command("--dpi 720 --sets 1 --beats 1 a:30lpi:0 b:32lpi:10")
    expect result.exit_code == 0
      and result.stdout == whole_report(
        720,
        "4.234",
        """
          SET 1: recommended, 0.4% from what you asked for
            ink  step       tile    lpi   spacing          angle
            a    (24, 0)   24 px  30.00  0.847 mm   0.0%   0.00°   0.0°
            b    (22, 4)  250 px  32.20  0.789 mm  -0.6%  10.30°  +0.3°
            Common cell: a square on the step (264, 48), 9.466 mm wide
            Common tile: an upright square of 3000 px, 105.833 mm wide
            Nearly cancel: the slowest 1 of 20 beats, 0 over the limit
              4.233 mm apart  at 164°  a(1,0) + b(-1,0)
            Cancel exactly: none
          """,
      )
  })
}

test "it exits with 1 if it has nothing to recommend" with scenarios {
  with_tool(() => {
    expect run_command("{process} --limit 0.5").exit_code == 1
    expect refusal_of("{process} --angle-tolerance 0", exit_code: 1)
      .contains("no whole-number grid is near enough for cyan")
  })
}

test "a bad request exits with 2, and says what's wrong" with scenarios {
  (arguments, message) = each(
    ("a:45lpi:0 b:45lpi:30", "--dpi is needed"),
    ("--dpi 0 a:45lpi:0 b:45lpi:30", "--dpi: has to be at least 1"),
    ("--dpi 600 a:45lpi:0", "at least two inks"),
    ("--dpi 600 a:45lpi:0 b:45:30", "b:45:30: the spacing has to be"),
    ("--dpi 600 a:45lpi:0 a:45lpi:30", "two inks are named a"),
    ("--dpi 600 a:300lpi:15 a:45lpi:30", "two inks are named a"),
    ("--dpi 600 a:45lpi:0 b:45lpi:30 --limit 0", "--limit: has to be above 0"),
    ("--dpi 600 a:45lpi:0 b:45lpi:30 --order 1", "--order"),
    ("--dpi 600 a:45lpi:0 b:45lpi:30 --angle-tolerance 45", "below 45"),
    (
      "--dpi 99 --order 8 a:9lpi:0 b:9lpi:0 c:9lpi:0 d:9lpi:0 e:9lpi:0 f:9lpi:0 g:9lpi:0",
      "too many",
    ),
  )

  with_tool(() => { expect refusal_of(arguments).contains(message) })
}
