import file_details
import sim
import server/scenarios { CommandResult, read_file_bytes, run_command, write_file }
import ./layouts { Layout }
import ./pgm
import ./screens { Screen }
import ./films { Film }

const process = "--dpi 600 cyan:45lpi:15 magenta:45lpi:75 black:45lpi:45"

fn with_tool(scene: fn()) { scenarios.run(main, autostart: false, scene) }

fn titles(arguments: Str) -> List<Text> {
  output = run_command(arguments).stdout
  output.lines()
    .filter(line => line.starts_with("SET") or line.starts_with("REJ"))
    .map(line => "{line.cut(':').0}")
}

test "it ranks sets, and says why the nearest grids aren't among them" with scenarios {
  with_tool(() => {
    result = run_command(process)
    expect result.exit_code == 0 and result.stderr == ""
    expect result.stdout.starts_with("At 600 dpi, with bands at most 2.823 mm apart")
    expect titles(process) == ["SET 1", "SET 2", "SET 3", "REJECTED"]
  })
}

test "the options reach the search and the report" with scenarios {
  with_tool(() => {
    // The nearest grids beat at √2 × (10/178 - 1/18) cycles a pixel, or every 47.9546 mm.
    expect titles("{process} --sets 1 --limit 47.954") == ["SET 1", "REJECTED"]
    expect titles("{process} --sets 1 --limit 47.955") == ["SET 1"]
    expect titles("{process} --sets 1 --order 2") == ["SET 1"]
    expect titles("{process} --spacing-tolerance 5 --angle-tolerance 2.05") == ["REJECTED"]
    expect run_command("{process} --sets 1 --beats 7").stdout.count("the slowest 7 of") == 2
    expect run_command("{process} --grids 2").stdout.contains("nearest 2 grids were tried")
  })
}

test "a count may be as large as an Int" with scenarios {
  with_tool(() => {
    most = Int.max_value()
    expect run_command(
      "--dpi 300 a:50lpi:0 b:50lpi:45 --sets {most} --beats {most} --grids {most}"
    ).exit_code == 0
  })
}

test "it exits with 1 if it has nothing to recommend" with scenarios {
  with_tool(() => {
    expect run_command("{process} --limit 0.5").exit_code == 1

    result = run_command("{process} --angle-tolerance 0")
    expect result.exit_code == 1
      and result.stderr.contains("no whole-number grid is near enough for cyan")
  })
}

test "a bad request exits with 2, and says what's wrong" with scenarios {
  (arguments, message) = each(
    ("a:45lpi:0 b:45lpi:30", "--dpi is needed"),
    ("--dpi 0 a:45lpi:0 b:45lpi:30", "--dpi: has to be at least 1"),
    ("--dpi 600 a:45lpi:0", "at least two inks"),
    ("--dpi 600 a:45lpi:0 b:45:30", "b:45:30: the spacing has to be"),
    ("--dpi 600 a:45lpi:0 a:45lpi:30", "two inks are named a"),
    ("--dpi 600 a:300lpi:15 a:45lpi:30", "two inks are named a"),
    ("--dpi 600 a:45lpi:0 b:45lpi:30 --limit 0", "--limit: has to be above 0"),
    ("--dpi 600 a:45lpi:0 b:45lpi:30 --order 1", "--order"),
    ("--dpi 600 a:45lpi:0 b:45lpi:30 --angle-tolerance 45", "below 45"),
    (
      "--dpi 99 --order 8 a:9lpi:0 b:9lpi:0 c:9lpi:0 d:9lpi:0 e:9lpi:0 f:9lpi:0 g:9lpi:0",
      "too many",
    ),
  )

  with_tool(() => {
    result = run_command(arguments)
    expect result.exit_code == 2 and result.stdout == ""
    expect result.stderr.contains(message)
  })
}

test "it saves the proof image, and says where" with scenarios {
  with_tool(() => {
    expect run_command("{process} --proof mine.png").stdout
      .ends_with("The proof image is in mine.png.\n")
    expect read_file_bytes("mine.png") is some(file) and file[1..].starts_with("PNG")
    expect read_file_bytes("halftone-proof.png") is none

    expect run_command(process).exit_code == 0
    expect read_file_bytes("halftone-proof.png") == read_file_bytes("mine.png")
  })
}

test "the image has the printer's resolution, so that it prints at its true size" with scenarios {
  (dpi, per_meter) = each((300, 11_811), (600, 23_622), (1440, 56_693))
  with_tool(() => {
    expect run_command("--dpi {dpi} --sets 1 a:100lpi:0 b:70lpi:45").exit_code == 0
    file = read_file_bytes("halftone-proof.png") else panic("the image was saved")
    expect file[37..].starts_with("pHYs")
    expect file.be32(41) == per_meter and file.be32(45) == per_meter and file[49] == 1
  })
}

test "if the image can't be saved, it still reports, and exits with 3" with scenarios {
  with_tool(() => {
    result = run_command("{process} --proof missing/mine.png")
    expect result.exit_code == 3 and result.stderr.contains("can't save the proof image")
    expect result.stdout.contains("SET 1") and not result.stdout.contains("The proof image is")
  })
}

test "it says what it left out, for each reason, whether or not it found a set" with scenarios {
  (limit, exit_code) = each((50, 0), (1, 1))
  (grid_count, has_untried_grids) = each((2, true), (99, false))
  (time, is_cut_short) = each(("0s", true), ("1m", false))
  with_tool(() => {
    result = run_command("{process} --limit {limit} --grids {grid_count} --search-time {time}")
    expect result.exit_code == exit_code
    expect result.stdout.contains("grids were tried") == has_untried_grids
    expect result.stdout.contains("The search stopped") == is_cut_short
    expect result.stdout.contains("lower --grids") == is_cut_short
    expect result.stdout.contains("raise --grids") == (has_untried_grids and not is_cut_short)
    expect result.stdout.contains("were tried.\n\n") == (has_untried_grids and is_cut_short)
  })
}

test "a long list of sets is printed in full" with scenarios {
  with_tool(() => {
    expect titles("{process} --limit 50 --sets 12") == List.filled_by(12, at => "SET {at + 1}")
  })
}

test "with no time to search, it still judges the nearest grids, and says that it stopped"
    with scenarios {
  with_tool(() => {
    expect titles("{process} --search-time 0s") == ["REJECTED"]
    expect titles("{process} --search-time 0s --limit 50") == ["SET 1"]
    expect run_command("{process} --search-time 0s").stdout.contains("The search stopped after 0s")
    expect not run_command(process).stdout.contains("The search stopped")
  })
}

test "bands that a sum makes against the printer's own pixels count too" with scenarios {
  // The steps (2, 1), (2, 2) and (3, 0) add up to (59/60, -1/20) cycles a pixel. On whole pixels
  // that's the same wave as (-1/60, -1/20), whose bands are 19 pixels apart.
  with_tool(() => {
    result = run_command("--dpi 300 a:134lpi:27 b:106lpi:45 c:100lpi:0")
    expect result.exit_code == 1 and not result.stdout.contains("recommended")
    expect result.stdout.contains("1.606 mm apart  at 162°  a(1,0) + b(0,-1) + c(1,0)  TOO COARSE")
  })
}

const duo = "--dpi 300 --sets 2 --beats 1 teal:30lpi:15 black:30lpi:45"
const ramp = "P2\n# a ramp\n4 2\n255\n0 85 170 255\n255 170 85 0\n"
const blocks = "P2\n4 2\n1000\n500 500 500 500\n0 0 1000 1000\n"

const duo_report = """
  At 300 dpi, with bands at most 4.234 mm apart, testing sums of up to 3 frequencies.
  A step is (right, up) in printer pixels. In a sum, ink(m,n) is m times that ink's frequency
  along its step, plus n times the one across it.

  SET 1: recommended, 3.2% from what you asked for
    ink    step       tile    lpi   spacing          angle
    teal   (10, 3)  109 px  28.73  0.884 mm  +4.4%  16.70°  +1.7°
    black  (7, 7)    14 px  30.30  0.838 mm  -1.0%  45.00°   0.0°
    Common cell: a square on the step (49, 91), 8.751 mm wide
    Common tile: an upright square of 1526 px, 129.201 mm wide
    Nearly cancel: the slowest 1 of 20 beats, 0 over the limit
      1.750 mm apart  at 25°  teal(1,0) + black(-1,0)
    Cancel exactly: none

  SET 2: recommended, 3.9% from what you asked for
    ink    step      tile    lpi   spacing          angle
    teal   (10, 2)  52 px  29.42  0.863 mm  +2.0%  11.31°  -3.7°
    black  (7, 7)   14 px  30.30  0.838 mm  -1.0%  45.00°   0.0°
    Common cell: a square on the step (70, 14), 6.044 mm wide
    Common tile: an upright square of 364 px, 30.819 mm wide
    Nearly cancel: the slowest 1 of 20 beats, 0 over the limit
      1.911 mm apart  at 173°  teal(1,1) + black(-1,0)
    Cancel exactly: none

  The proof image is in halftone-proof.png.

  """

fn with_separations(scene: fn()) {
  with_tool(() => {
    write_file("t.pgm", ramp)
    write_file("b.pgm", blocks)
    scene()
  })
}

test "it saves a film for each separation, in the inks' order, after the same report and proof"
    with scenarios {
  with_separations(() => {
    expect run_command(duo).stdout == duo_report
    proof_alone = read_file_bytes("halftone-proof.png")

    expect run_command(
      "--width 25.4 --films out --separation black:b.pgm --separation teal:t.pgm {duo}"
    )
      == CommandResult {
        stdout: duo_report
          + "The film for teal, from SET 1, is in out/film-1.png: 600 by 450 px.\n"
          + "The film for black, from SET 1, is in out/film-2.png: 600 by 450 px.\n",
      }

    expect read_file_bytes("halftone-proof.png") == proof_alone

    layout = Layout { dpi: 300, width: 300, height: 150 }
    expect read_file_bytes("out/film-1.png")
      == Film(layout, pgm.decode(ramp), Screen { x: 10, y: 3 }, 1, "teal").png()
    expect read_file_bytes("out/film-2.png")
      == Film(layout, pgm.decode(blocks), Screen { x: 7, y: 7 }, 2, "black").png()
  })
}

test "an ink with no separation gets no film, and a file's name may have colons" with scenarios {
  with_tool(() => {
    write_file("scans/key:final", "P2 2 3 4 0 1 2 3 4 2\n")
    expect run_command("--width 40 --use 2 --separation black:scans/key:final {duo}")
      == CommandResult {
        stdout: "{duo_report}The film for black, from SET 2, is in film-2.png: 772 by 1008 px.\n",
      }

    expect read_file_bytes("film-1.png") is none and read_file_bytes("film-2.png") is not none
  })
}

test "a film has the chosen set's screen, and --replace saves it over an old one" with scenarios {
  with_separations(() => {
    write_file("out/film-1.png", "old")
    expect run_command(
      "--replace --width 5.08 --use 2 --films out/ --separation teal:t.pgm {duo}"
    ).stdout.ends_with("from SET 2, is in out/film-1.png: 360 by 330 px.\n")

    layout = Layout { dpi: 300, width: 60, height: 30 }
    expect read_file_bytes("out/film-1.png")
      == Film(layout, pgm.decode(ramp), Screen { x: 10, y: 2 }, 1, "teal").png()
  })
}

test "two inks may share a file, and half a pixel rounds up" with scenarios {
  with_tool(() => {
    write_file("half.pgm", "P2\n2 1\n2\n1 1\n")
    result = run_command(
      "--width 10.05 --separation K:half.pgm --separation k:half.pgm "
        + "--dpi 254 --sets 1 --beats 1 K:80lpi:18 k:60lpi:45"
    )
    expect result.exit_code == 0
    expect result.stdout.ends_with("""
      The proof image is in halftone-proof.png.
      The film for K, from SET 1, is in film-1.png: 355 by 305 px.
      The film for k, from SET 1, is in film-2.png: 355 by 305 px.

      """)
  })
}

test "with too few sets, it reports as usual, makes no films and exits with 1" with scenarios {
  (request, choice) = each(
    ("--dpi 300 --beats 1 --limit 1 teal:30lpi:15 black:30lpi:45", 1),
    (duo, 3),
    (duo, Int.max_value()),
    ("--dpi 300 --angle-tolerance 0 teal:30lpi:15 black:30lpi:45", 1),
  )

  with_separations(() => {
    result = run_command("--width 25.4 --use {choice} --separation teal:t.pgm {request}")
    image = read_file_bytes("halftone-proof.png")
    expect result.exit_code == 1 and result.stderr.contains("no films")
    expect read_file_bytes("film-1.png") is none

    usual = run_command(request)
    expect result.stdout == usual.stdout and not usual.stderr.contains("no films")
    expect image == read_file_bytes("halftone-proof.png")
  })
}

test "a bad request for films exits with 2, names what's at fault and writes nothing"
    with scenarios {
  (arguments, message) = each(
    ("--width 25.4 --separation Teal:t.pgm", "no ink is named Teal"),
    ("--width 25.4 --separation t.pgm", "--separation t.pgm: write it as INK:FILE"),
    ("--width 25.4 --separation teal:", "--separation teal:: write it as INK:FILE"),
    ("--width 25.4 --separation teal:t.pgm --separation teal:t.pgm", "teal has more than one"),
    ("--width 25.4 --separation teal:lost.pgm", "can't read the separation lost.pgm"),
    ("--width 25.4 --separation teal:t.pgm --separation black:short.pgm", "short.pgm is damaged"),
    ("--width 25.4 --separation teal:notes.png", "notes.png isn't a PGM or PNG"),
    ("--width 25.4 --separation teal:t.pgm --separation black:small.pgm", "small.pgm is 2 by 1"),
    ("--width 2540.05 --separation teal:t.pgm", "at this --width"),
    ("--width 0.04 --separation teal:t.pgm", "at this --width"),
    ("--width 0 --separation teal:t.pgm", "--width: has to be above 0"),
    ("--width 25.4001 --separation teal:t.pgm", "--width"),
    ("--width 25.4 --use 0 --separation teal:t.pgm", "--use: has to be at least 1"),
    ("--width 25.4 --separation teal:short.pgm --angle-tolerance 0", "short.pgm is damaged"),
    ("--separation teal:t.pgm", "--separation needs --width"),
    ("--width 25.4", "--width needs a --separation"),
    ("--use 1", "--use needs a --separation"),
    ("--films .", "--films needs a --separation"),
    ("--replace", "--replace needs a --separation"),
    ("--width 25.4 --separation teal:t.pgm --replace=true", "--replace"),
  )

  with_separations(() => {
    write_file("short.pgm", "P2\n4 2\n255\n0 85 170 255\n255 170 85\n")
    write_file("small.pgm", "P2 2 1 1 0 1")
    write_file("notes.png", "some notes")
    result = run_command("{arguments} {duo}")
    expect result.exit_code == 2 and result.stdout == ""
    expect result.stderr.contains(message)
    expect read_file_bytes("halftone-proof.png") is none and read_file_bytes("film-1.png") is none
  })
}

test "a film with a side over 40,000 pixels is refused, naming --dpi" with scenarios {
  arguments = each(
    "--width 25.401 --separation teal:t.pgm",
    "--width 12.701 --separation teal:tall.pgm",
    "--width 100 --separation teal:t.pgm",  // The picture is too large as well.
  )

  with_separations(() => {
    write_file("tall.pgm", "P2 1 2 1 0 1")
    result = run_command("--dpi 20000 {arguments} teal:30lpi:15 black:30lpi:45")
    expect result.exit_code == 2 and result.stdout == "" and result.stderr.contains("--dpi")
    expect read_file_bytes("halftone-proof.png") is none and read_file_bytes("film-1.png") is none
  })
}

test "if a film can't be saved, it lists just those that were, and exits with 3" with scenarios {
  (folder, saved, message) =
    each(("t.pgm", 0, "can't make the folder"), ("out", 1, "can't save the film for black"))
  with_separations(() => {
    write_file("out/film-2.png/in-the-way", "")
    result = run_command(
      "--replace --width 5 --films {folder} --separation teal:t.pgm --separation black:b.pgm {duo}"
    )
    expect result.exit_code == 3 and result.stderr.contains(message)
    expect result.stdout.starts_with(duo_report) and result.stdout.count("The film for") == saved
  })
}

test "no film or proof may replace a separation, or each other" with scenarios {
  (file, arguments, message) = each(
    ("art/film-1.png", "--films art --separation teal:./art/../art/film-1.png", "film-1.png"),
    ("film-2.png", "--separation teal:film-2.png --separation black:b.pgm", "film-2.png"),
    ("film-1.png", "--separation teal:t.pgm --separation black:film-1.png", "separation film-1"),
    ("halftone-proof.png", "--separation teal:./halftone-proof.png", "halftone-proof.png"),
    ("t.pgm", "--proof /here/t.pgm --separation teal:t.pgm", "t.pgm"),
    ("t.pgm", "--films out --proof out/./film-1.png --separation teal:t.pgm", "out/film-1.png"),
  )

  flag = each("", "--replace")
  with_separations(() => {
    write_file(file, ramp)
    result = run_command("{flag} --width 25.4 {arguments} {duo}")
    expect result.exit_code == 2 and result.stdout == "" and not result.stderr.contains("--replace")
    expect result.stderr.contains("would replace") and result.stderr.contains(message)
    expect read_file_bytes(file) == ramp.bytes and read_file_bytes("out/film-1.png") is none
  })
}

test "a separation may have the name of a film that isn't being made" with scenarios {
  with_tool(() => {
    write_file("film-2.png", ramp)
    expect run_command("--width 5 --separation teal:film-2.png {duo}").exit_code == 0
    expect read_file_bytes("film-2.png") == ramp.bytes
  })
}

test "the proof may go in the films' new folder, which is only made if there are films"
    with scenarios {
  request = "--width 5 --films new/out --proof new/out/proof.png --separation teal:t.pgm {duo}"
  with_separations(() => {
    expect run_command("{request} --use 3").stderr.contains("can't save the proof image")
    expect run_command(request).exit_code == 0
    expect read_file_bytes("new/out/proof.png") is not none
  })
}

test "on a disk that ignores case, a film still replaces no separation or proof" with scenarios {
  with_separations(() => {
    scenarios.main_host().edit_disk(disk => { disk.ignores_case = true })
    write_file("FILM-2.png", ramp)
    expect run_command("--width 5 --separation black:FILM-2.png {duo}").exit_code == 2

    result = run_command("--width 5 --proof FILM-1.png --separation teal:t.pgm {duo}")
    expect result.exit_code == 3 and result.stderr.contains("would replace")
  })
}

test "it finds a yellow that fits three burned screens" with scenarios {
  with_tool(() => {
    result = run_command(
      "--dpi 600 --beats 1 --keep black:11,10 --keep cyan:13,4 --keep magenta:3,15 "
        + "cyan:40lpi:15 magenta:40lpi:75 black:40lpi:45 yellow:40lpi:0"
    )
    expect result.exit_code == 0 and result.stderr == ""
    expect result.stdout == """
      At 600 dpi, with bands at most 3.175 mm apart, testing sums of up to 3 frequencies.
      A step is (right, up) in printer pixels. In a sum, ink(m,n) is m times that ink's frequency
      along its step, plus n times the one across it.

      SET 1: recommended, 7.1% from what you asked for
        ink      step        tile    lpi   spacing          angle
        cyan     (13, 4)   185 px  44.11  0.576 mm  -9.3%  17.10°  +2.1°
        magenta  (3, 15)    78 px  39.22  0.648 mm  +2.0%  78.69°  +3.7°
        black    (11, 10)  221 px  40.36  0.629 mm  -0.9%  42.27°  -2.7°
        yellow   (14, 0)    14 px  42.86  0.593 mm  -6.7%   0.00°   0.0°
        Common cell: a square on the step (30576, 1638), 1.30 m wide
        Common tile: an upright square of 1717170 px, 72.69 m wide
        Nearly cancel: the slowest 1 of 184 beats, 0 over the limit
          2.978 mm apart  at 121°  cyan(1,0) + magenta(-1,0) + black(0,1)
        Cancel exactly: none

      SET 2: recommended, 7.8% from what you asked for
        ink      step        tile    lpi   spacing          angle
        cyan     (13, 4)   185 px  44.11  0.576 mm  -9.3%  17.10°  +2.1°
        magenta  (3, 15)    78 px  39.22  0.648 mm  +2.0%  78.69°  +3.7°
        black    (11, 10)  221 px  40.36  0.629 mm  -0.9%  42.27°  -2.7°
        yellow   (14, 1)   197 px  42.75  0.594 mm  -6.4%   4.09°  +4.1°
        Common cell: a square on the step (26637, 34281), 1.84 m wide
        Common tile: an upright square of 48326070 px, over 1 km wide
        Nearly cancel: the slowest 1 of 184 beats, 0 over the limit
          2.978 mm apart  at 121°  cyan(1,0) + magenta(-1,0) + black(0,1)
        Cancel exactly: none

      REJECTED: the nearest grids make bands that are too coarse
        ink      step        tile    lpi   spacing          angle
        cyan     (13, 4)   185 px  44.11  0.576 mm  -9.3%  17.10°  +2.1°
        magenta  (3, 15)    78 px  39.22  0.648 mm  +2.0%  78.69°  +3.7°
        black    (11, 10)  221 px  40.36  0.629 mm  -0.9%  42.27°  -2.7°
        yellow   (15, 0)    15 px  40.00  0.635 mm   0.0%   0.00°   0.0°
        Common cell: a square on the step (6435, 2535), 292.791 mm wide
        Common tile: an upright square of 245310 px, 10.38 m wide
        Nearly cancel: the slowest 1 of 184 beats, 1 over the limit
          3.238 mm apart  at 79°  magenta(1,0) + yellow(0,-1)  TOO COARSE
        Cancel exactly: none

      The proof image is in halftone-proof.png.

      """
  })
}

test "--use chooses among the sets that have the kept step" with scenarios {
  with_separations(() => {
    result = run_command(
      "--dpi 300 --beats 1 --sets 2 --keep black:7,8 --use 2 --width 25.4 "
        + "--separation teal:t.pgm teal:30lpi:15 black:30lpi:45"
    )
    expect result.exit_code == 0 and result.stderr == ""
    expect result.stdout == """
      At 300 dpi, with bands at most 4.234 mm apart, testing sums of up to 3 frequencies.
      A step is (right, up) in printer pixels. In a sum, ink(m,n) is m times that ink's frequency
      along its step, plus n times the one across it.

      SET 1: recommended, 7.3% from what you asked for
        ink    step       tile    lpi   spacing          angle
        teal   (10, 3)  109 px  28.73  0.884 mm  +4.4%  16.70°  +1.7°
        black  (7, 8)   113 px  28.22  0.900 mm  +6.3%  48.81°  +3.8°
        Common cell: a square on the step (46, 101), 9.396 mm wide
        Common tile: an upright square of 12317 px, 1.04 m wide
        Nearly cancel: the slowest 1 of 20 beats, 0 over the limit
          1.879 mm apart  at 66°  teal(1,0) + black(-1,1)
        Cancel exactly: none

      SET 2: recommended, 8.1% from what you asked for
        ink    step       tile    lpi   spacing          angle
        teal   (10, 2)   52 px  29.42  0.863 mm  +2.0%  11.31°  -3.7°
        black  (7, 8)   113 px  28.22  0.900 mm  +6.3%  48.81°  +3.8°
        Common cell: a square on the step (54, 94), 9.178 mm wide
        Common tile: an upright square of 5876 px, 497.501 mm wide
        Nearly cancel: the slowest 1 of 20 beats, 0 over the limit
          2.226 mm apart  at 74°  teal(1,0) + black(-1,1)
        Cancel exactly: none

      The proof image is in halftone-proof.png.
      The film for teal, from SET 2, is in film-1.png: 600 by 450 px.

      """
  })
}

test "with every ink kept, the report and the films have just that set" with scenarios {
  with_separations(() => {
    result = run_command(
      "--dpi 300 --beats 1 --grids 1 --keep teal:9,-2 --keep black:8,7 --width 25.4 "
        + "--separation black:t.pgm teal:30lpi:-15 black:30lpi:45"
    )
    expect result.exit_code == 0 and result.stderr == ""
    expect result.stdout == """
      At 300 dpi, with bands at most 4.234 mm apart, testing sums of up to 3 frequencies.
      A step is (right, up) in printer pixels. In a sum, ink(m,n) is m times that ink's frequency
      along its step, plus n times the one across it.

      SET 1: recommended, 9.1% from what you asked for
        ink    step       tile    lpi   spacing           angle
        teal   (9, -2)   85 px  32.54  0.781 mm  -7.8%  -12.53°  +2.5°
        black  (8, 7)   113 px  28.22  0.900 mm  +6.3%   41.19°  -3.8°
        Common cell: a square on the step (86, 47), 8.298 mm wide
        Common tile: an upright square of 9605 px, 813.223 mm wide
        Nearly cancel: the slowest 1 of 20 beats, 0 over the limit
          2.766 mm apart  at 119°  teal(1,0) + black(-1,1)
        Cancel exactly: none

      The proof image is in halftone-proof.png.
      The film for black, from SET 1, is in film-2.png: 600 by 450 px.

      """
  })
}

test "--grids only limits the inks that aren't kept" with scenarios {
  with_tool(() => {
    result =
      run_command("--dpi 300 --beats 1 --grids 1 --keep teal:9,2 teal:30lpi:15 black:30lpi:45")
    expect result.exit_code == 0 and result.stderr == ""
    expect result.stdout == """
      At 300 dpi, with bands at most 4.234 mm apart, testing sums of up to 3 frequencies.
      A step is (right, up) in printer pixels. In a sum, ink(m,n) is m times that ink's frequency
      along its step, plus n times the one across it.

      SET 1: recommended, 4.9% from what you asked for
        ink    step     tile    lpi   spacing          angle
        teal   (9, 2)  85 px  32.54  0.781 mm  -7.8%  12.53°  -2.5°
        black  (7, 7)  14 px  30.30  0.838 mm  -1.0%  45.00°   0.0°
        Common cell: a square on the step (49, 77), 7.727 mm wide
        Common tile: an upright square of 1190 px, 100.753 mm wide
        Nearly cancel: the slowest 1 of 20 beats, 0 over the limit
          1.932 mm apart  at 58°  teal(1,0) + black(-1,1)
        Cancel exactly: none

      Only each ink's nearest 1 grid was tried. To try more, raise --grids.

      The proof image is in halftone-proof.png.

      """
  })
}

test "a bad --keep exits with 2, names its ink and writes nothing" with scenarios {
  (arguments, message) = each(
    ("--keep ochre:10,3", "--keep ochre:10,3: no ink has that name"),
    ("--keep teal:10,3 --keep teal:10,3", "--keep teal:10,3: that ink is already kept"),
    ("--keep black:7.5,7", "--keep black:7.5,7: a step is"),
    ("--keep black", "--keep black: write it as INK:X,Y"),
    ("--keep teal:99,0 --keep black:0,0", "--keep black:0,0: a step is"),
  )

  job = each("", "--width 5 --separation teal:t.pgm")
  with_separations(() => {
    result = run_command("{arguments} {job} {duo}")
    expect result.exit_code == 2 and result.stdout == "" and result.stderr.contains(message)
    expect read_file_bytes("halftone-proof.png") is none and read_file_bytes("film-1.png") is none
  })
}

test "a kept step outside the tolerances gets no set, until they're widened" with scenarios {
  with_tool(() => {
    for step in ["10,-3", "-3,10", "1,0", "15000,-15000"] {
      result = run_command("--keep teal:{step} {duo}")
      expect result.exit_code == 1 and result.stdout == ""
      expect result.stderr.contains("the --keep step for teal isn't near enough")
    }

    expect run_command("--keep teal:10,-3 --angle-tolerance 32 {duo}").exit_code == 0
  })
}

test "keeping a set's steps gives its films again, from SET 1" with scenarios {
  job = "--width 5 --separation teal:t.pgm --separation black:b.pgm {duo}"
  again = "--keep black:7,7 --keep teal:10,2 --films again {job}"
  with_separations(() => {
    expect run_command("--use 2 {job}").exit_code == 0
    expect run_command("--use 2 {again}").stderr.contains("there's no recommended SET 2")
    expect run_command(again).stdout.count("from SET 1") == 2
    for name in ["film-1.png", "film-2.png"] {
      expect read_file_bytes(name) is some(film) and read_file_bytes("again/{name}") == film
    }
  })
}

test "a whole kept set with coarse bands gets no films" with scenarios {
  request = "--keep cyan:13,3 --keep magenta:3,13 --keep black:9,9 {process}"
  with_separations(() => {
    result = run_command("--width 5 --separation cyan:t.pgm {request}")
    expect result.exit_code == 1 and result.stderr.contains("no films")
    expect titles(request) == ["REJECTED"] and read_file_bytes("film-1.png") is none
  })
}

const burned = "--dpi 600 --keep cyan:13,4 --keep magenta:3,15 --keep black:11,10 "
  + "cyan:40lpi:15 magenta:40lpi:75 yellow:40lpi:0 black:40lpi:45"

test "a new ink in black's old place doesn't replace black's film" with scenarios {
  with_separations(() => {
    write_file("out/film-3.png", "the black film\n")
    result =
      run_command("--sets 1 --beats 1 --width 25.4 --films out --separation yellow:t.pgm {burned}")
    expect result.exit_code == 2 and result.stdout == ""
    expect result.stderr.contains("out/film-3.png") and result.stderr.contains("--replace")
    expect read_file_bytes("out/film-3.png") == "the black film\n".bytes
    expect read_file_bytes("halftone-proof.png") is none
  })
}

const both_films = "--width 5 --films out --separation black:b.pgm --separation teal:t.pgm {duo}"

test "whichever films' names are taken, the first is named and nothing is written" with scenarios {
  taken: List<Int> = each([1], [2], [1, 2])
  below = each("", "/in-a-folder")
  outcome = each("", "--limit 1", "--use 3", "--angle-tolerance 0")  // Only the first gets films.
  with_separations(() => {
    for number in taken { write_file("out/film-{number}.png{below}", "old") }
    result = run_command("{outcome} {both_films}")
    expect result.exit_code == 2 and result.stdout == "" and result.stderr.contains("--replace")
    expect result.stderr.contains("out/film-{taken[0]}.png") and result.stderr.count("film-") == 1
    expect read_file_bytes("halftone-proof.png") is none
    for number in 1..=2 {
      left = read_file_bytes("out/film-{number}.png{if taken.has(number) { below } else { "" }}")
      expect if taken.has(number) { left == "old".bytes } else { left is none }
    }
  })
}

test "making the same films again needs --replace too" with scenarios {
  with_separations(() => {
    first = run_command(both_films)
    expect first.exit_code == 0 and run_command(both_films).exit_code == 2
    expect run_command("--replace {both_films}") == first
  })
}

const small_job = "--width 5 --dpi 50 --sets 1 a:9lpi:0 b:9lpi:45"

test "a film that another run saves in the meantime isn't replaced either" with scenarios {
  operation = each(1..=150)
  with_separations(() => {
    (result, was_free) = sim.pause_at_file_operation(
      operation,
      1m,
      () => run_command("--separation a:t.pgm {small_job}"),
      _ => {
        is_free = read_file_bytes("film-1.png") is none
        if is_free { write_file("film-1.png", "theirs") }
        is_free
      },
    )

    if operation == 150 { expect was_free is none }  // So no operation was left out.
    if was_free == true {
      expect read_file_bytes("film-1.png") == "theirs".bytes
      expect result.exit_code == if result.stdout == "" { 2 } else { 3 }
    } else {
      expect result.exit_code == 0
    }
  })
}

const caution = "wasn't made by this run, and may be from another set: check its label."

test "after the films, it warns of the others in their folder" with scenarios {
  with_tool(() => {
    write_file("out/film-7.png", ramp)
    for number in ["10", "2", "3", "04", "old"] { write_file("out/film-{number}.png", "old") }
    report_alone = run_command("--sets 1 --beats 1 {burned}").stdout
    expect run_command(
      "--replace --sets 1 --beats 1 --width 25.4 --films out "
        + "--separation yellow:out/film-7.png {burned}"
    )
      == CommandResult {
        stdout: report_alone
          + "The film for yellow, from SET 1, is in out/film-3.png: 1200 by 900 px.\n"
          + "out/film-2.png {caution}\n"
          + "out/film-10.png {caution}\n",
      }
  })
}

// The films come first, in numerical order. The rest only look like films.
table Leftover  | file: Str                        | is_film: Bool {
  first         | "film-1.png"                     | true
  third         | "film-3.png"                     | true
  ninth         | "film-9.png"                     | true
  tenth         | "film-10.png"                    | true
  hundredth     | "film-100.png"                   | true
  past_any_int  | "film-99999999999999999999.png"  | true
  further_still | "film-100000000000000000000.png" | true
  zero          | "film-0.png"                     | false
  padded        | "film-03.png"                    | false
  signed        | "film-+3.png"                    | false
  unnumbered    | "film-.png"                      | false
  lettered      | "film-3a.png"                    | false
  backup        | "film-3.png.bak"                 | false
  prefixed      | "old-film-3.png"                 | false
  deeper        | "old/film-3.png"                 | false
}

test "it warns of every other film, in order, and of nothing else" (leftovers: List<Leftover>)
    with scenarios {
  (option, folder) = each(("", ""), ("--films out/", "out/"))
  with_separations(() => {
    for leftover in leftovers { write_file("{folder}{leftover.file}", "old") }
    result = run_command("{option} --separation b:t.pgm {small_job}")
    expected = Leftover.all
      .filter(leftover => leftover.is_film and leftovers.has(leftover))
      .map(leftover => "{folder}{leftover.file} {caution}\n")
    expect result.exit_code == 0
    expect result.stdout.ends_with("film-2.png: 60 by 55 px.\n" + expected.join(""))
  })
}

test "the run's proof and separations aren't other films, however they're spelled" with scenarios {
  folder = each("out", "/here/out", "out/../out/.")
  with_tool(() => {
    for number in 3..=5 { write_file("out/film-{number}.png", ramp) }
    result = run_command(
      "--films out --proof {folder}/film-3.png --separation a:{folder}/film-5.png {small_job}"
    )
    expect result.exit_code == 0 and result.stdout.ends_with(" px.\nout/film-4.png {caution}\n")
  })
}

test "a run that doesn't save all its films warns of no others" with scenarios {
  (arguments, exit_code) = each(("--use 3", 1), ("", 3))
  with_separations(() => {
    write_file("out/film-2.png/in-the-way", "")
    write_file("out/film-3.png", "old")
    result = run_command("--replace {arguments} {both_films}")
    expect result.exit_code == exit_code and not result.stdout.contains(caution)
  })
}

test "if the folder can't be listed, it warns of that instead" with scenarios {
  with_separations(() => {
    write_file("out/film-3.png", "old")
    scenarios.main_host().edit_disk(disk => {
      with Fs, Disk, FileInfo, FileControl = edit disk { file_details.chmod("out", 0o300) }
    })

    result = run_command(both_films)
    expect result.exit_code == 0 and result.stdout.count("The film for") == 2
    expect result.stderr.contains("can't look for other films")
  })
}

test "if kept screens band with each other, the advice is about them" with scenarios {
  with_tool(() => {
    result = run_command("--beats 1 --grids 2 --limit 2.5 {burned}")
    expect result.exit_code == 1 and result.stdout.ends_with("""
        Nearly cancel: the slowest 1 of 184 beats, 3 over the limit
          3.238 mm apart  at 79°  magenta(1,0) + yellow(0,-1)  TOO COARSE
        Cancel exactly: none

      No set passed. These kept screens make bands 2.978 mm apart: cyan, magenta, black.
      Raise --limit, or drop a --keep and burn that screen again.

      The proof image is in halftone-proof.png.

      """)
  })
}

test "if they only band with a new ink, it's the usual advice" with scenarios {
  with_tool(() => {
    result = run_command("--beats 1 --grids 1 {burned}")
    expect result.exit_code == 1 and result.stdout.ends_with("""
      No set passed. Try other angles or spacings for the inks behind those bands, a higher
      --limit, or a wider --spacing-tolerance or --angle-tolerance.

      Only each ink's nearest 1 grid was tried. To try more, raise --grids.

      The proof image is in halftone-proof.png.

      """)
  })
}

test "bands exactly five spacings apart pass the default limit" with scenarios {
  with_tool(() => {
    result = run_command("--dpi 720 --sets 1 --beats 1 a:30lpi:0 b:32lpi:10")
    expect result.exit_code == 0 and result.stdout == """
      At 720 dpi, with bands at most 4.234 mm apart, testing sums of up to 3 frequencies.
      A step is (right, up) in printer pixels. In a sum, ink(m,n) is m times that ink's frequency
      along its step, plus n times the one across it.

      SET 1: recommended, 0.4% from what you asked for
        ink  step       tile    lpi   spacing          angle
        a    (24, 0)   24 px  30.00  0.847 mm   0.0%   0.00°   0.0°
        b    (22, 4)  250 px  32.20  0.789 mm  -0.6%  10.30°  +0.3°
        Common cell: a square on the step (264, 48), 9.466 mm wide
        Common tile: an upright square of 3000 px, 105.833 mm wide
        Nearly cancel: the slowest 1 of 20 beats, 0 over the limit
          4.233 mm apart  at 164°  a(1,0) + b(-1,0)
        Cancel exactly: none

      The proof image is in halftone-proof.png.

      """
  })
}
