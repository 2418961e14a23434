import server/scenarios { CommandResult, read_file_bytes, run_command }

const process = "--dpi 600 cyan:45lpi:15 magenta:45lpi:75 black:45lpi:45"

fn with_tool(scene: fn()) { scenarios.run(main, autostart: false, scene) }

fn titles(arguments: Str) -> List<Text> {
  output = run_command(arguments).stdout
  output.lines()
    .filter(line => line.starts_with("SET") or line.starts_with("REJ"))
    .map(line => "{line.cut(':').0}")
}

test "it ranks sets, and says why the nearest grids aren't among them" with scenarios {
  with_tool(() => {
    result = run_command(process)
    expect result.exit_code == 0 and result.stderr == ""
    expect result.stdout.starts_with("At 600 dpi, with bands at most 2.822 mm apart")
    expect titles(process) == ["SET 1", "SET 2", "SET 3", "REJECTED"]
  })
}

test "the options reach the search and the report" with scenarios {
  with_tool(() => {
    // The nearest grids beat at √2 × (10/178 - 1/18) cycles a pixel, or every 47.9546 mm.
    expect titles("{process} --sets 1 --limit 47.954") == ["SET 1", "REJECTED"]
    expect titles("{process} --sets 1 --limit 47.955") == ["SET 1"]
    expect titles("{process} --sets 1 --order 2") == ["SET 1"]
    expect titles("{process} --spacing-tolerance 5 --angle-tolerance 2.05") == ["REJECTED"]
    expect run_command("{process} --sets 1 --beats 7").stdout.count("the slowest 7 of") == 2
    expect run_command("{process} --grids 2").stdout.contains("nearest 2 grids were tried")
  })
}

test "the defaults are the ones that README.md gives" {
  options = Options { inks: ["a:0.5mm:0", "b:0.5mm:30"], dpi: 600, limit: none, proof: none }
  request = request_of(options)
  expect request.test == beats.Test { dpi: 600, limit: 2.5, order: 3 }
  expect request.tolerance == grids.Tolerance { percent: 10.0, degrees: 5.0 }
  expect (request.set_count, request.grid_count, options.beats) == (3, 2000, 3)
  expect request.search_time == 30s
}

test "a count may be as large as an Int" with scenarios {
  with_tool(() => {
    most = Int.max_value()
    expect run_command(
      "--dpi 300 a:50lpi:0 b:50lpi:45 --sets {most} --beats {most} --grids {most}"
    ).exit_code == 0
  })
}

test "it exits with 1 if it has nothing to recommend" with scenarios {
  with_tool(() => {
    expect run_command("{process} --limit 0.5").exit_code == 1

    result = run_command("{process} --angle-tolerance 0")
    expect result.exit_code == 1
      and result.stderr.contains("no whole-number grid is near enough for cyan")
  })
}

test "a bad request exits with 2, and says what's wrong" with scenarios {
  (arguments, message) = each(
    ("a:45lpi:0 b:45lpi:30", "--dpi is needed"),
    ("--dpi 0 a:45lpi:0 b:45lpi:30", "--dpi: has to be at least 1"),
    ("--dpi 600 a:45lpi:0", "at least two inks"),
    ("--dpi 600 a:45lpi:0 b:45:30", "b:45:30: the spacing has to be"),
    ("--dpi 600 a:45lpi:0 a:45lpi:30", "two inks are named a"),
    ("--dpi 600 a:300lpi:15 a:45lpi:30", "two inks are named a"),
    ("--dpi 600 a:45lpi:0 b:45lpi:30 --limit 0", "--limit: has to be above 0"),
    ("--dpi 600 a:45lpi:0 b:45lpi:30 --order 1", "--order"),
    ("--dpi 600 a:45lpi:0 b:45lpi:30 --angle-tolerance 45", "below 45"),
    (
      "--dpi 99 --order 8 a:9lpi:0 b:9lpi:0 c:9lpi:0 d:9lpi:0 e:9lpi:0 f:9lpi:0 g:9lpi:0",
      "too many",
    ),
  )

  with_tool(() => {
    result = run_command(arguments)
    expect result.exit_code == 2 and result.stdout == ""
    expect result.stderr.contains(message)
  })
}

test "it saves the proof image, and says where" with scenarios {
  with_tool(() => {
    expect run_command("{process} --proof mine.png").stdout
      .ends_with("The proof image is in mine.png.\n")
    expect read_file_bytes("mine.png") is some(file) and file[1..].starts_with("PNG")
    expect read_file_bytes("halftone-proof.png") is none

    expect run_command(process).exit_code == 0
    expect read_file_bytes("halftone-proof.png") == read_file_bytes("mine.png")
  })
}

test "the image has the printer's resolution, so that it prints at its true size" with scenarios {
  (dpi, per_meter) = each((300, 11_811), (600, 23_622), (1440, 56_693))
  with_tool(() => {
    expect run_command("--dpi {dpi} --sets 1 a:100lpi:0 b:70lpi:45").exit_code == 0
    file = read_file_bytes("halftone-proof.png") else panic("the image was saved")
    expect file[37..].starts_with("pHYs")
    expect file.be32(41) == per_meter and file.be32(45) == per_meter and file[49] == 1
  })
}

test "if the image can't be saved, it still reports, and exits with 3" with scenarios {
  with_tool(() => {
    result = run_command("{process} --proof missing/mine.png")
    expect result.exit_code == 3 and result.stderr.contains("can't save the proof image")
    expect result.stdout.contains("SET 1") and not result.stdout.contains("The proof image is")
  })
}

test "it says what it left out, for each reason, whether or not it found a set" with scenarios {
  (limit, exit_code) = each((50, 0), (1, 1))
  (grid_count, has_untried_grids) = each((2, true), (99, false))
  (time, is_cut_short) = each(("0s", true), ("1m", false))
  with_tool(() => {
    result = run_command("{process} --limit {limit} --grids {grid_count} --search-time {time}")
    expect result.exit_code == exit_code
    expect result.stdout.contains("grids were tried") == has_untried_grids
    expect result.stdout.contains("The search stopped") == is_cut_short
  })
}

test "a long list of sets is printed in full" with scenarios {
  with_tool(() => {
    expect titles("{process} --limit 50 --sets 12") == List.filled_by(12, at => "SET {at + 1}")
  })
}

test "with no time to search, it still judges the nearest grids, and says that it stopped"
    with scenarios {
  with_tool(() => {
    expect titles("{process} --search-time 0s") == ["REJECTED"]
    expect titles("{process} --search-time 0s --limit 50") == ["SET 1"]
    expect run_command("{process} --search-time 0s").stdout.contains("The search stopped after 0s")
    expect not run_command(process).stdout.contains("The search stopped")
  })
}

test "bands that a sum makes against the printer's own pixels count too" with scenarios {
  // The steps (2, 1), (2, 2) and (3, 0) add up to (59/60, -1/20) cycles a pixel. On whole pixels
  // that's the same wave as (-1/60, -1/20), whose bands are 19 pixels apart.
  with_tool(() => {
    result = run_command("--dpi 300 a:134lpi:27 b:106lpi:45 c:100lpi:0")
    expect result.exit_code == 1 and not result.stdout.contains("recommended")
    expect result.stdout.contains("1.606 mm apart  at 162°  a(1,0) + b(0,-1) + c(1,0)  TOO COARSE")
  })
}
