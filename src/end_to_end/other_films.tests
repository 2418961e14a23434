// The warning about films in the folder that this run didn't make.

import file_details
import server/scenarios { CommandResult, run_command, write_file }
import ../main { both_films, burned, caution, ramp, small_job, with_separations, with_tool }

test "after the films, it warns of the others in their folder" with scenarios {
  with_tool(() => {
    write_file("out/film-7.png", ramp)
    for number in ["10", "2", "3", "04", "old"] { write_file("out/film-{number}.png", "old") }
    report_alone = run_command("--sets 1 --beats 1 {burned}").stdout
    expect run_command(
      "--replace --sets 1 --beats 1 --width 25.4 --films out "
        + "--separation yellow:out/film-7.png {burned}"
    )
      == CommandResult {
        stdout: report_alone
          + "The film for yellow, from SET 1, is in out/film-3.png: 1200 by 900 px.\n"
          + "out/film-2.png {caution}\n"
          + "out/film-10.png {caution}\n",
      }
  })
}

// The films come first, in numerical order. The rest only look like films.
table Leftover  | file: Str                        | is_film: Bool {
  first         | "film-1.png"                     | true
  third         | "film-3.png"                     | true
  ninth         | "film-9.png"                     | true
  tenth         | "film-10.png"                    | true
  hundredth     | "film-100.png"                   | true
  past_any_int  | "film-99999999999999999999.png"  | true
  further_still | "film-100000000000000000000.png" | true
  zero          | "film-0.png"                     | false
  padded        | "film-03.png"                    | false
  signed        | "film-+3.png"                    | false
  unnumbered    | "film-.png"                      | false
  lettered      | "film-3a.png"                    | false
  backup        | "film-3.png.bak"                 | false
  prefixed      | "old-film-3.png"                 | false
  deeper        | "old/film-3.png"                 | false
}

test "it warns of every other film, in order, and of nothing else" (leftovers: List<Leftover>)
    with scenarios {
  (option, folder) = each(("", ""), ("--films out/", "out/"))
  with_separations(() => {
    for leftover in leftovers { write_file("{folder}{leftover.file}", "old") }
    result = run_command("{option} --separation b:t.pgm {small_job}")
    expected = Leftover.all
      .filter(leftover => leftover.is_film and leftovers.has(leftover))
      .map(leftover => "{folder}{leftover.file} {caution}\n")
    expect result.exit_code == 0
    expect result.stdout.ends_with("film-2.png: 60 by 55 px.\n" + expected.join(""))
  })
}

test "the run's proof and separations aren't other films, however they're spelled" with scenarios {
  folder = each("out", "/here/out", "out/../out/.")
  with_tool(() => {
    for number in 3..=5 { write_file("out/film-{number}.png", ramp) }
    result = run_command(
      "--films out --proof {folder}/film-3.png --separation a:{folder}/film-5.png {small_job}"
    )
    expect result.exit_code == 0 and result.stdout.ends_with(" px.\nout/film-4.png {caution}\n")
  })
}

test "a run that doesn't save all its films warns of no others" with scenarios {
  (arguments, exit_code) = each(("--use 3", 1), ("", 3))
  with_separations(() => {
    write_file("out/film-2.png/in-the-way", "")
    write_file("out/film-3.png", "old")
    result = run_command("--replace {arguments} {both_films}")
    expect result.exit_code == exit_code and not result.stdout.contains(caution)
  })
}

test "if the films' folder can't be listed, it says so and exits with 0" with scenarios {
  with_separations(() => {
    write_file("out/film-3.png", "old")
    scenarios.main_host().edit_disk(disk => {
      with Fs, Disk, FileInfo, FileControl = edit disk { file_details.chmod("out", 0o300) }
    })

    result = run_command(both_films)
    expect result.exit_code == 0 and result.stdout.count("The film for") == 2
    expect result.stderr.contains("can't look for other films")
  })
}
