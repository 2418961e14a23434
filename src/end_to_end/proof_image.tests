// Saving the proof image.

import server/scenarios { read_file_bytes, run_command }
import ../main { process, with_tool }

test "it saves the proof image, and says where" with scenarios {
  with_tool(() => {
    expect run_command("{process} --proof mine.png").stdout
      .ends_with("The proof image is in mine.png.\n")
    expect read_file_bytes("mine.png") is some(file) and file[1..].starts_with("PNG")
    expect read_file_bytes("halftone-proof.png") is none

    expect run_command(process).exit_code == 0
    expect read_file_bytes("halftone-proof.png") == read_file_bytes("mine.png")
  })
}

test "the image has the printer's resolution, so that it prints at its true size" with scenarios {
  (dpi, per_meter) = each((300, 11_811), (600, 23_622), (1440, 56_693))
  with_tool(() => {
    expect run_command("--dpi {dpi} --sets 1 a:100lpi:0 b:70lpi:45").exit_code == 0
    file = read_file_bytes("halftone-proof.png") else panic("the image was saved")
    expect file[37..].starts_with("pHYs")
    expect file.be32(41) == per_meter and file.be32(45) == per_meter and file[49] == 1
  })
}

test "if the image can't be saved, it still reports, and exits with 3" with scenarios {
  with_tool(() => {
    result = run_command("{process} --proof missing/mine.png")
    expect result.exit_code == 3 and result.stderr.contains("can't save the proof image")
    expect result.stdout.contains("SET 1") and not result.stdout.contains("The proof image is")
  })
}
