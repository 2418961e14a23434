// Making films, and the jobs that get none.

import server/scenarios { CommandResult, read_file_bytes, run_command, write_file }
import ../films { Film }
import ../layouts { Layout }
import ../main { blocks, caution, duo, ramp, refusal_of, whole_report, with_separations, with_tool }
import ../pgm
import ../screens { Screen }

const duo_report = whole_report(
  300,
  "4.234",
  """
    SET 1: recommended, 3.2% from what you asked for
      ink    step       tile    lpi   spacing          angle
      teal   (10, 3)  109 px  28.73  0.884 mm  +4.4%  16.70°  +1.7°
      black  (7, 7)    14 px  30.30  0.838 mm  -1.0%  45.00°   0.0°
      Common cell: a square on the step (49, 91), 8.751 mm wide
      Common tile: an upright square of 1526 px, 129.201 mm wide
      Nearly cancel: the slowest 1 of 20 beats, 0 over the limit
        1.750 mm apart  at 25°  teal(1,0) + black(-1,0)
      Cancel exactly: none

    SET 2: recommended, 3.9% from what you asked for
      ink    step      tile    lpi   spacing          angle
      teal   (10, 2)  52 px  29.42  0.863 mm  +2.0%  11.31°  -3.7°
      black  (7, 7)   14 px  30.30  0.838 mm  -1.0%  45.00°   0.0°
      Common cell: a square on the step (70, 14), 6.044 mm wide
      Common tile: an upright square of 364 px, 30.819 mm wide
      Nearly cancel: the slowest 1 of 20 beats, 0 over the limit
        1.911 mm apart  at 173°  teal(1,1) + black(-1,0)
      Cancel exactly: none
    """,
)

test "it saves a film for each separation, in the inks' order, after the same report and proof"
    with scenarios {
  with_separations(() => {
    expect run_command(duo).stdout == duo_report
    proof_alone = read_file_bytes("halftone-proof.png")

    expect run_command(
      "--width 25.4 --films out --separation black:b.pgm --separation teal:t.pgm {duo}"
    )
      == CommandResult {
        stdout: duo_report
          + "The film for teal, from SET 1, is in out/film-1.png: 600 by 450 px.\n"
          + "The film for black, from SET 1, is in out/film-2.png: 600 by 450 px.\n",
      }

    expect read_file_bytes("halftone-proof.png") == proof_alone

    layout = Layout { dpi: 300, width: 300, height: 150 }
    expect read_file_bytes("out/film-1.png")
      == Film(layout, pgm.decode(ramp), Screen { x: 10, y: 3 }, 1, "teal").png()
    expect read_file_bytes("out/film-2.png")
      == Film(layout, pgm.decode(blocks), Screen { x: 7, y: 7 }, 2, "black").png()
  })
}

test "an ink with no separation gets no film, and a file's name may have colons" with scenarios {
  with_tool(() => {
    write_file("scans/key:final", "P2 2 3 4 0 1 2 3 4 2\n")
    expect run_command("--width 40 --use 2 --separation black:scans/key:final {duo}")
      == CommandResult {
        stdout: "{duo_report}The film for black, from SET 2, is in film-2.png: 772 by 1008 px.\n",
      }

    expect read_file_bytes("film-1.png") is none and read_file_bytes("film-2.png") is not none
  })
}

test "a film has the chosen set's screen, and --replace saves it over an old one" with scenarios {
  with_separations(() => {
    write_file("out/film-1.png", "old")
    expect run_command(
      "--replace --width 5.08 --use 2 --films out/ --separation teal:t.pgm {duo}"
    ).stdout.ends_with("from SET 2, is in out/film-1.png: 360 by 330 px.\n")

    layout = Layout { dpi: 300, width: 60, height: 30 }
    expect read_file_bytes("out/film-1.png")
      == Film(layout, pgm.decode(ramp), Screen { x: 10, y: 2 }, 1, "teal").png()
  })
}

test "a tall separation makes a tall film, beside a proof that has a film's name" with scenarios {
  tall = "P2\n1 4\n5\n1\n2\n3\n4\n"
  with_tool(() => {
    write_file("tall.pgm", tall)
    write_file("out/film-2.png", "an old film\n")
    write_file("out/film-3.png", "an old proof\n")
    result = run_command(
      "--dpi 300 --sets 1 --beats 1 --width 25.4 --films out/ --proof out/film-3.png "
        + "--separation teal:tall.pgm teal:30lpi:15 black:28lpi:50"
    )
    report = whole_report(
      300,
      "4.536",
      """
        SET 1: recommended, 3.8% from what you asked for
          ink    step       tile    lpi   spacing          angle
          teal   (10, 3)  109 px  28.73  0.884 mm  +4.4%  16.70°  +1.7°
          black  (7, 8)   113 px  28.22  0.900 mm  -0.8%  48.81°  -1.2°
          Common cell: a square on the step (46, 101), 9.396 mm wide
          Common tile: an upright square of 12317 px, 1.04 m wide
          Nearly cancel: the slowest 1 of 20 beats, 0 over the limit
            1.879 mm apart  at 66°  teal(1,0) + black(-1,1)
          Cancel exactly: none
        """,
      proof_file: "out/film-3.png",
    )
    expect result == CommandResult {
      stdout: report
        + "The film for teal, from SET 1, is in out/film-1.png: 600 by 1500 px.\n"
        + "out/film-2.png {caution}\n",
    }

    // The tests of films.stet read back every row of this film.
    layout = Layout { dpi: 300, width: 300, height: 1200 }
    expect read_file_bytes("out/film-1.png")
      == Film(layout, pgm.decode(tall), Screen { x: 10, y: 3 }, 1, "teal").png()
    expect read_file_bytes("out/film-2.png") == "an old film\n".bytes
    expect read_file_bytes("out/film-3.png") is some(image) and image[1..].starts_with("PNG")
  })
}

test "two inks may share a file, and half a pixel rounds up" with scenarios {
  with_tool(() => {
    write_file("half.pgm", "P2\n2 1\n2\n1 1\n")
    result = run_command(
      "--width 10.05 --separation K:half.pgm --separation k:half.pgm "
        + "--dpi 254 --sets 1 --beats 1 K:80lpi:18 k:60lpi:45"
    )
    expect result.exit_code == 0
    expect result.stdout.ends_with("""
      The proof image is in halftone-proof.png.
      The film for K, from SET 1, is in film-1.png: 355 by 305 px.
      The film for k, from SET 1, is in film-2.png: 355 by 305 px.

      """)
  })
}

test "the proof may go in the films' new folder, which is only made if there are films"
    with scenarios {
  request = "--width 5 --films new/out --proof new/out/proof.png --separation teal:t.pgm {duo}"
  with_separations(() => {
    expect run_command("{request} --use 3").stderr.contains("can't save the proof image")
    expect run_command(request).exit_code == 0
    expect read_file_bytes("new/out/proof.png") is not none
  })
}

test "with too few sets, it reports as usual, makes no films and exits with 1" with scenarios {
  (request, choice) = each(
    ("--dpi 300 --beats 1 --limit 1 teal:30lpi:15 black:30lpi:45", 1),
    (duo, 3),
    (duo, Int.max_value()),
    ("--dpi 300 --angle-tolerance 0 teal:30lpi:15 black:30lpi:45", 1),
  )

  with_separations(() => {
    result = run_command("--width 25.4 --use {choice} --separation teal:t.pgm {request}")
    image = read_file_bytes("halftone-proof.png")
    expect result.exit_code == 1 and result.stderr.contains("no films")
    expect read_file_bytes("film-1.png") is none

    usual = run_command(request)
    expect result.stdout == usual.stdout and not usual.stderr.contains("no films")
    expect image == read_file_bytes("halftone-proof.png")
  })
}

test "if a film can't be saved, it lists just those that were, and exits with 3" with scenarios {
  (folder, saved, message) =
    each(("t.pgm", 0, "can't make the folder"), ("out", 1, "can't save the film for black"))
  with_separations(() => {
    write_file("out/film-2.png/in-the-way", "")
    result = run_command(
      "--replace --width 5 --films {folder} --separation teal:t.pgm --separation black:b.pgm {duo}"
    )
    expect result.exit_code == 3 and result.stderr.contains(message)
    expect result.stdout.starts_with(duo_report) and result.stdout.count("The film for") == saved
  })
}

test "a bad request for films exits with 2, names what's at fault and writes nothing"
    with scenarios {
  (arguments, message) = each(
    ("--width 25.4 --separation Teal:t.pgm", "no ink is named Teal"),
    ("--width 25.4 --separation t.pgm", "--separation t.pgm: write it as INK:FILE"),
    ("--width 25.4 --separation teal:", "--separation teal:: write it as INK:FILE"),
    ("--width 25.4 --separation teal:t.pgm --separation teal:t.pgm", "teal has more than one"),
    ("--width 25.4 --separation teal:lost.pgm", "can't read the separation lost.pgm"),
    ("--width 25.4 --separation teal:t.pgm --separation black:short.pgm", "short.pgm is damaged"),
    ("--width 25.4 --separation teal:notes.png", "notes.png isn't a PGM or PNG"),
    ("--width 25.4 --separation teal:t.pgm --separation black:small.pgm", "small.pgm is 2 by 1"),
    ("--width 2540.05 --separation teal:t.pgm", "at this --width"),
    ("--width 0.04 --separation teal:t.pgm", "at this --width"),
    ("--width 0 --separation teal:t.pgm", "--width: has to be above 0"),
    ("--width 25.4001 --separation teal:t.pgm", "--width"),
    ("--width 25.4 --use 0 --separation teal:t.pgm", "--use: has to be at least 1"),
    ("--width 25.4 --separation teal:short.pgm --angle-tolerance 0", "short.pgm is damaged"),
    ("--separation teal:t.pgm", "--separation needs --width"),
    ("--width 25.4", "--width needs a --separation"),
    ("--use 1", "--use needs a --separation"),
    ("--films .", "--films needs a --separation"),
    ("--replace", "--replace needs a --separation"),
    ("--width 25.4 --separation teal:t.pgm --replace=true", "--replace"),
  )

  with_separations(() => {
    write_file("short.pgm", "P2\n4 2\n255\n0 85 170 255\n255 170 85\n")
    write_file("small.pgm", "P2 2 1 1 0 1")
    write_file("notes.png", "some notes")
    expect refusal_of("{arguments} {duo}").contains(message)
  })
}

test "a film with a side over 40,000 pixels is refused, naming --dpi" with scenarios {
  arguments = each(
    "--width 25.401 --separation teal:t.pgm",
    "--width 12.701 --separation teal:tall.pgm",
    "--width 100 --separation teal:t.pgm",  // The picture is too large as well.
  )

  with_separations(() => {
    write_file("tall.pgm", "P2 1 2 1 0 1")
    expect refusal_of("--dpi 20000 {arguments} teal:30lpi:15 black:30lpi:45").contains("--dpi")
  })
}
