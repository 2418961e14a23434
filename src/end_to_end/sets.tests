// Choosing sets, and the requests that get none.

import server/scenarios { run_command }
import ../main { process, refusal_of, titles, whole_report, with_tool }

test "it ranks sets, and says why the nearest grids aren't among them" with scenarios {
  with_tool(() => {
    result = run_command(process)
    expect result.exit_code == 0 and result.stderr == ""
    expect result.stdout.starts_with("At 600 dpi, with bands at most 2.823 mm apart")
    expect titles(process) == ["SET 1", "SET 2", "SET 3", "REJECTED"]
  })
}

test "two inks may get one grid, which is reported as an exact cancellation" with scenarios {
  with_tool(() => {
    result = run_command(
      "--dpi 300 --limit 3.5 --sets 2 --beats 1 --proof duo.png "
        + "teal:0.8mm:20 ochre:0.8mm:27:#cc7722"
    )
    expect result.exit_code == 0 and result.stderr == ""
    expect result.stdout == whole_report(
      300,
      "3.500",
      """
        SET 1: recommended, 7.6% from what you asked for
          ink    step     tile    lpi   spacing          angle
          teal   (9, 4)  97 px  30.46  0.834 mm  +4.2%  23.96°  +4.0°
          ochre  (9, 4)  97 px  30.46  0.834 mm  +4.2%  23.96°  -3.0°
          Common cell: a square on the step (9, 4), 0.834 mm wide
          Common tile: an upright square of 97 px, 8.213 mm wide
          Nearly cancel: the slowest 1 of 19 beats, 0 over the limit
            0.834 mm apart  at 114°  teal(1,0) + ochre(-2,0)
          Cancel exactly: no bands in register, but a slip shifts the color and a twist makes bands
            teal(1,0) + ochre(-1,0)

        SET 2: recommended, 9.7% from what you asked for
          ink    step      tile    lpi   spacing          angle
          teal   (8, 3)   73 px  35.11  0.723 mm  -9.6%  20.56°  +0.6°
          ochre  (9, 5)  106 px  29.14  0.872 mm  +9.0%  29.05°  +2.1°
          Common cell: a square on the step (57, 67), 7.448 mm wide
          Common tile: an upright square of 7738 px, 655.151 mm wide
          Nearly cancel: the slowest 1 of 20 beats, 0 over the limit
            3.331 mm apart  at 76°  teal(1,0) + ochre(-1,0)
          Cancel exactly: none

        REJECTED: the nearest grids make bands that are too coarse
          ink    step     tile    lpi   spacing          angle
          teal   (9, 3)  30 px  31.62  0.803 mm  +0.4%  18.43°  -1.6°
          ochre  (8, 4)  20 px  33.54  0.757 mm  -5.3%  26.57°  -0.4°
          Common cell: a square on the step (60, 0), 5.080 mm wide
          Common tile: an upright square of 60 px, 5.080 mm wide
          Nearly cancel: the slowest 1 of 20 beats, 1 over the limit
            5.080 mm apart  at 0°  teal(1,0) + ochre(-1,0)  TOO COARSE
          Cancel exactly: none
        """,
      proof_file: "duo.png",
    )
  })
}

test "the options reach the search and the report" with scenarios {
  with_tool(() => {
    // The nearest grids beat at √2 × (10/178 - 1/18) cycles a pixel, or every 47.9546 mm.
    expect titles("{process} --sets 1 --limit 47.954") == ["SET 1", "REJECTED"]
    expect titles("{process} --sets 1 --limit 47.955") == ["SET 1"]
    expect titles("{process} --sets 1 --order 2") == ["SET 1"]
    expect titles("{process} --spacing-tolerance 5 --angle-tolerance 2.05") == ["REJECTED"]
    expect run_command("{process} --sets 1 --beats 7").stdout.count("the slowest 7 of") == 2
    expect run_command("{process} --grids 2").stdout.contains("nearest 2 grids were tried")
  })
}

test "a long list of sets is printed in full" with scenarios {
  with_tool(() => {
    expect titles("{process} --limit 50 --sets 12") == List.filled_by(12, at => "SET {at + 1}")
  })
}

test "a count may be as large as an Int" with scenarios {
  with_tool(() => {
    most = Int.max_value()
    expect run_command(
      "--dpi 300 a:50lpi:0 b:50lpi:45 --sets {most} --beats {most} --grids {most}"
    ).exit_code == 0
  })
}

test "bands that a sum makes against the printer's own pixels are tested" with scenarios {
  // The steps (2, 1), (2, 2) and (3, 0) add up to (59/60, -1/20) cycles a pixel. On whole pixels
  // that's the same wave as (-1/60, -1/20), whose bands are 19 pixels apart.
  with_tool(() => {
    result = run_command("--dpi 300 a:134lpi:27 b:106lpi:45 c:100lpi:0")
    expect result.exit_code == 1 and not result.stdout.contains("recommended")
    expect result.stdout.contains("1.606 mm apart  at 162°  a(1,0) + b(0,-1) + c(1,0)  TOO COARSE")

    brief = run_command("--dpi 300 --beats 1 a:134lpi:27 b:106lpi:45 c:100lpi:0")
    expect brief.exit_code == 1
      and brief.stdout == whole_report(
        300,
        "1.270",
        """
          REJECTED: the nearest grids make bands that are too coarse
            ink  step    tile     lpi   spacing          angle
            a    (2, 1)  5 px  134.16  0.189 mm  -0.1%  26.57°  -0.4°
            b    (2, 2)  4 px  106.07  0.239 mm  -0.1%  45.00°   0.0°
            c    (3, 0)  3 px  100.00  0.254 mm   0.0%   0.00°   0.0°
            Common cell: a square on the step (6, 18), 1.606 mm wide
            Common tile: an upright square of 60 px, 5.080 mm wide
            Nearly cancel: the slowest 1 of 76 beats, 1 over the limit
              1.606 mm apart  at 162°  a(1,0) + b(0,-1) + c(1,0)  TOO COARSE
            Cancel exactly: none

          No set passed. Try other angles or spacings for the inks behind those bands, a higher
          --limit, or a wider --spacing-tolerance or --angle-tolerance.
          """,
      )
  })
}

test "bands exactly five spacings apart pass the default limit" with scenarios {
  with_tool(() => {
    result = run_command("--dpi 720 --sets 1 --beats 1 a:30lpi:0 b:32lpi:10")
    expect result.exit_code == 0
      and result.stdout == whole_report(
        720,
        "4.234",
        """
          SET 1: recommended, 0.4% from what you asked for
            ink  step       tile    lpi   spacing          angle
            a    (24, 0)   24 px  30.00  0.847 mm   0.0%   0.00°   0.0°
            b    (22, 4)  250 px  32.20  0.789 mm  -0.6%  10.30°  +0.3°
            Common cell: a square on the step (264, 48), 9.466 mm wide
            Common tile: an upright square of 3000 px, 105.833 mm wide
            Nearly cancel: the slowest 1 of 20 beats, 0 over the limit
              4.233 mm apart  at 164°  a(1,0) + b(-1,0)
            Cancel exactly: none
          """,
      )
  })
}

test "it exits with 1 if it has nothing to recommend" with scenarios {
  with_tool(() => {
    expect run_command("{process} --limit 0.5").exit_code == 1
    expect refusal_of("{process} --angle-tolerance 0", exit_code: 1)
      .contains("no whole-number grid is near enough for cyan")
    expect refusal_of("--dpi 600 cyan:45lpi:45 magenta:300lpi:15", exit_code: 1)
      .contains("no whole-number grid is near enough for magenta")
  })
}

test "a bad request exits with 2, and says what's wrong" with scenarios {
  (arguments, message) = each(
    ("a:45lpi:0 b:45lpi:30", "--dpi is needed"),
    ("--dpi 0 a:45lpi:0 b:45lpi:30", "--dpi: has to be at least 1"),
    ("--dpi 600 a:45lpi:0", "at least two inks"),
    ("--dpi 600 a:45lpi:0 b:45:30", "b:45:30: the spacing has to be"),
    ("--dpi 600 a:45lpi:0 a:45lpi:30", "two inks are named a"),
    ("--dpi 600 teal:300lpi:15 teal:45lpi:30", "two inks are named teal"),
    ("--dpi 600 a:45lpi:0 b:45lpi:30 --limit 0", "--limit: has to be above 0"),
    ("--dpi 600 a:45lpi:0 b:45lpi:30 --order 1", "--order"),
    ("--dpi 600 a:45lpi:0 b:45lpi:30 --angle-tolerance 45", "below 45"),
    (
      "--dpi 99 --order 8 a:9lpi:0 b:9lpi:0 c:9lpi:0 d:9lpi:0 e:9lpi:0 f:9lpi:0 g:9lpi:0",
      "too many",
    ),
  )

  with_tool(() => { expect refusal_of(arguments).contains(message) })
}
