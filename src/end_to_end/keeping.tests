// Keeping screens that are already burned, with --keep.

import server/scenarios { read_file_bytes, run_command }
import ../main { duo, process, refusal_of, titles, whole_report, with_separations, with_tool }

test "it finds a yellow that fits three burned screens" with scenarios {
  with_tool(() => {
    result = run_command(
      "--dpi 600 --beats 1 --keep black:11,10 --keep cyan:13,4 --keep magenta:3,15 "
        + "cyan:40lpi:15 magenta:40lpi:75 black:40lpi:45 yellow:40lpi:0"
    )
    expect result.exit_code == 0 and result.stderr == ""
    expect result.stdout == whole_report(
      600,
      "3.175",
      """
        SET 1: recommended, 7.1% from what you asked for
          ink      step        tile    lpi   spacing          angle
          cyan     (13, 4)   185 px  44.11  0.576 mm  -9.3%  17.10°  +2.1°
          magenta  (3, 15)    78 px  39.22  0.648 mm  +2.0%  78.69°  +3.7°
          black    (11, 10)  221 px  40.36  0.629 mm  -0.9%  42.27°  -2.7°
          yellow   (14, 0)    14 px  42.86  0.593 mm  -6.7%   0.00°   0.0°
          Common cell: a square on the step (30576, 1638), 1.30 m wide
          Common tile: an upright square of 1717170 px, 72.69 m wide
          Nearly cancel: the slowest 1 of 184 beats, 0 over the limit
            2.978 mm apart  at 121°  cyan(1,0) + magenta(-1,0) + black(0,1)
          Cancel exactly: none

        SET 2: recommended, 7.8% from what you asked for
          ink      step        tile    lpi   spacing          angle
          cyan     (13, 4)   185 px  44.11  0.576 mm  -9.3%  17.10°  +2.1°
          magenta  (3, 15)    78 px  39.22  0.648 mm  +2.0%  78.69°  +3.7°
          black    (11, 10)  221 px  40.36  0.629 mm  -0.9%  42.27°  -2.7°
          yellow   (14, 1)   197 px  42.75  0.594 mm  -6.4%   4.09°  +4.1°
          Common cell: a square on the step (26637, 34281), 1.84 m wide
          Common tile: an upright square of 48326070 px, over 1 km wide
          Nearly cancel: the slowest 1 of 184 beats, 0 over the limit
            2.978 mm apart  at 121°  cyan(1,0) + magenta(-1,0) + black(0,1)
          Cancel exactly: none

        REJECTED: the nearest grids make bands that are too coarse
          ink      step        tile    lpi   spacing          angle
          cyan     (13, 4)   185 px  44.11  0.576 mm  -9.3%  17.10°  +2.1°
          magenta  (3, 15)    78 px  39.22  0.648 mm  +2.0%  78.69°  +3.7°
          black    (11, 10)  221 px  40.36  0.629 mm  -0.9%  42.27°  -2.7°
          yellow   (15, 0)    15 px  40.00  0.635 mm   0.0%   0.00°   0.0°
          Common cell: a square on the step (6435, 2535), 292.791 mm wide
          Common tile: an upright square of 245310 px, 10.38 m wide
          Nearly cancel: the slowest 1 of 184 beats, 1 over the limit
            3.238 mm apart  at 79°  magenta(1,0) + yellow(0,-1)  TOO COARSE
          Cancel exactly: none
        """,
    )
  })
}

test "--grids only limits the inks that aren't kept" with scenarios {
  with_tool(() => {
    result =
      run_command("--dpi 300 --beats 1 --grids 1 --keep teal:9,2 teal:30lpi:15 black:30lpi:45")
    expect result.exit_code == 0 and result.stderr == ""
    expect result.stdout == whole_report(
      300,
      "4.234",
      """
        SET 1: recommended, 4.9% from what you asked for
          ink    step     tile    lpi   spacing          angle
          teal   (9, 2)  85 px  32.54  0.781 mm  -7.8%  12.53°  -2.5°
          black  (7, 7)  14 px  30.30  0.838 mm  -1.0%  45.00°   0.0°
          Common cell: a square on the step (49, 77), 7.727 mm wide
          Common tile: an upright square of 1190 px, 100.753 mm wide
          Nearly cancel: the slowest 1 of 20 beats, 0 over the limit
            1.932 mm apart  at 58°  teal(1,0) + black(-1,1)
          Cancel exactly: none

        Only each ink's nearest 1 grid was tried. To try more, raise --grids.
        """,
    )
  })
}

test "--use chooses among the sets that have the kept step" with scenarios {
  with_separations(() => {
    result = run_command(
      "--dpi 300 --beats 1 --sets 2 --keep black:7,8 --use 2 --width 25.4 "
        + "--separation teal:t.pgm teal:30lpi:15 black:30lpi:45"
    )
    expect result.exit_code == 0 and result.stderr == ""
    expect result.stdout
      == whole_report(
        300,
        "4.234",
        """
          SET 1: recommended, 7.3% from what you asked for
            ink    step       tile    lpi   spacing          angle
            teal   (10, 3)  109 px  28.73  0.884 mm  +4.4%  16.70°  +1.7°
            black  (7, 8)   113 px  28.22  0.900 mm  +6.3%  48.81°  +3.8°
            Common cell: a square on the step (46, 101), 9.396 mm wide
            Common tile: an upright square of 12317 px, 1.04 m wide
            Nearly cancel: the slowest 1 of 20 beats, 0 over the limit
              1.879 mm apart  at 66°  teal(1,0) + black(-1,1)
            Cancel exactly: none

          SET 2: recommended, 8.1% from what you asked for
            ink    step       tile    lpi   spacing          angle
            teal   (10, 2)   52 px  29.42  0.863 mm  +2.0%  11.31°  -3.7°
            black  (7, 8)   113 px  28.22  0.900 mm  +6.3%  48.81°  +3.8°
            Common cell: a square on the step (54, 94), 9.178 mm wide
            Common tile: an upright square of 5876 px, 497.501 mm wide
            Nearly cancel: the slowest 1 of 20 beats, 0 over the limit
              2.226 mm apart  at 74°  teal(1,0) + black(-1,1)
            Cancel exactly: none
          """,
      ) + "The film for teal, from SET 2, is in film-1.png: 600 by 450 px.\n"
  })
}

test "with every ink kept, the report and the films have just that set" with scenarios {
  with_separations(() => {
    result = run_command(
      "--dpi 300 --beats 1 --grids 1 --keep teal:9,-2 --keep black:8,7 --width 25.4 "
        + "--separation black:t.pgm teal:30lpi:-15 black:30lpi:45"
    )
    expect result.exit_code == 0 and result.stderr == ""
    expect result.stdout
      == whole_report(
        300,
        "4.234",
        """
          SET 1: recommended, 9.1% from what you asked for
            ink    step       tile    lpi   spacing           angle
            teal   (9, -2)   85 px  32.54  0.781 mm  -7.8%  -12.53°  +2.5°
            black  (8, 7)   113 px  28.22  0.900 mm  +6.3%   41.19°  -3.8°
            Common cell: a square on the step (86, 47), 8.298 mm wide
            Common tile: an upright square of 9605 px, 813.223 mm wide
            Nearly cancel: the slowest 1 of 20 beats, 0 over the limit
              2.766 mm apart  at 119°  teal(1,0) + black(-1,1)
            Cancel exactly: none
          """,
      ) + "The film for black, from SET 1, is in film-2.png: 600 by 450 px.\n"
  })
}

test "keeping a set's steps gives its films again, from SET 1" with scenarios {
  job = "--width 5 --separation teal:t.pgm --separation black:b.pgm {duo}"
  again = "--keep black:7,7 --keep teal:10,2 --films again {job}"
  with_separations(() => {
    expect run_command("--use 2 {job}").exit_code == 0
    expect run_command("--use 2 {again}").stderr.contains("there's no recommended SET 2")
    expect run_command(again).stdout.count("from SET 1") == 2
    for name in ["film-1.png", "film-2.png"] {
      expect read_file_bytes(name) is some(film) and read_file_bytes("again/{name}") == film
    }
  })
}

test "a whole kept set with coarse bands gets no films" with scenarios {
  request = "--keep cyan:13,3 --keep magenta:3,13 --keep black:9,9 {process}"
  with_separations(() => {
    result = run_command("--width 5 --separation cyan:t.pgm {request}")
    expect result.exit_code == 1 and result.stderr.contains("no films")
    expect titles(request) == ["REJECTED"] and read_file_bytes("film-1.png") is none
  })
}

test "a kept step outside the tolerances gets no set, until they're widened" with scenarios {
  with_tool(() => {
    for step in ["10,-3", "-3,10", "1,0", "15000,-15000"] {
      expect refusal_of("--keep teal:{step} {duo}", exit_code: 1)
        .contains("the --keep step for teal isn't near enough")
    }

    expect run_command("--keep teal:10,-3 --angle-tolerance 32 {duo}").exit_code == 0
  })
}

test "a bad --keep exits with 2, names its ink and writes nothing" with scenarios {
  (arguments, message) = each(
    ("--keep ochre:10,3", "--keep ochre:10,3: no ink has that name"),
    ("--keep teal:10,3 --keep teal:10,3", "--keep teal:10,3: that ink is already kept"),
    ("--keep black:7.5,7", "--keep black:7.5,7: a step is"),
    ("--keep black", "--keep black: write it as INK:X,Y"),
    ("--keep teal:99,0 --keep black:0,0", "--keep black:0,0: a step is"),
  )

  job = each("", "--width 5 --separation teal:t.pgm")
  with_separations(() => {
    expect refusal_of("{arguments} {job} {duo}").contains(message)
  })
}
