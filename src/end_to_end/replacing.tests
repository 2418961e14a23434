// What a run may save over, with --replace and without it.

import sim
import server/scenarios { read_file_bytes, run_command, write_file }
import ../main { both_films, burned, duo, ramp, refusal_of, small_job, with_separations, with_tool }

test "no film or proof may replace a separation, or each other" with scenarios {
  (file, arguments, message) = each(
    ("art/film-1.png", "--films art --separation teal:./art/../art/film-1.png", "film-1.png"),
    ("film-2.png", "--separation teal:film-2.png --separation black:b.pgm", "film-2.png"),
    ("film-1.png", "--separation teal:t.pgm --separation black:film-1.png", "separation film-1"),
    ("halftone-proof.png", "--separation teal:./halftone-proof.png", "halftone-proof.png"),
    ("t.pgm", "--proof /here/t.pgm --separation teal:t.pgm", "t.pgm"),
    ("t.pgm", "--films out --proof out/./film-1.png --separation teal:t.pgm", "out/film-1.png"),
  )

  flag = each("", "--replace")
  with_separations(() => {
    write_file(file, ramp)
    refusal = refusal_of("{flag} --width 25.4 {arguments} {duo}")
    expect refusal.contains("would replace") and refusal.contains(message)
    expect not refusal.contains("--replace")
  })
}

test "a separation may have the name of a film that isn't being made" with scenarios {
  with_tool(() => {
    write_file("film-2.png", ramp)
    expect run_command("--width 5 --separation teal:film-2.png {duo}").exit_code == 0
    expect read_file_bytes("film-2.png") == ramp.bytes
  })
}

test "on a disk that ignores case, a film still replaces no separation or proof" with scenarios {
  with_separations(() => {
    scenarios.main_host().edit_disk(disk => { disk.ignores_case = true })
    write_file("FILM-2.png", ramp)
    expect refusal_of("--width 5 --separation black:FILM-2.png {duo}").contains("would replace")

    result = run_command("--width 5 --proof FILM-1.png --separation teal:t.pgm {duo}")
    expect result.exit_code == 3 and result.stderr.contains("would replace")
  })
}

test "a new ink in black's old place doesn't replace black's film" with scenarios {
  with_separations(() => {
    write_file("out/film-3.png", "the black film\n")
    refusal =
      refusal_of("--sets 1 --beats 1 --width 25.4 --films out --separation yellow:t.pgm {burned}")
    expect refusal.contains("out/film-3.png") and refusal.contains("--replace")
  })
}

test "whichever films' names are taken, the first is named and nothing is written" with scenarios {
  taken: List<Int> = each([1], [2], [1, 2])
  below = each("", "/in-a-folder")
  outcome = each("", "--limit 1", "--use 3", "--angle-tolerance 0")  // Only the first gets films.
  with_separations(() => {
    for number in taken { write_file("out/film-{number}.png{below}", "old") }
    refusal = refusal_of("{outcome} {both_films}")
    expect refusal.contains("--replace")
    expect refusal.contains("out/film-{taken[0]}.png") and refusal.count("film-") == 1
  })
}

test "making the same films again needs --replace" with scenarios {
  with_separations(() => {
    first = run_command(both_films)
    expect first.exit_code == 0 and refusal_of(both_films).contains("--replace")
    expect run_command("--replace {both_films}") == first
  })
}

test "a film that another run saves in the meantime isn't replaced" with scenarios {
  operation = each(1..=150)
  with_separations(() => {
    (result, was_free) = sim.pause_at_file_operation(
      operation,
      1m,
      () => run_command("--separation a:t.pgm {small_job}"),
      _ => {
        is_free = read_file_bytes("film-1.png") is none
        if is_free { write_file("film-1.png", "theirs") }
        is_free
      },
    )

    if operation == 150 { expect was_free is none }  // So no operation was left out.
    if was_free == true {
      expect read_file_bytes("film-1.png") == "theirs".bytes
      expect result.exit_code == if result.stdout == "" { 2 } else { 3 }
    } else {
      expect result.exit_code == 0
    }
  })
}
