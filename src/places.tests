import system { FakeDisk }

with Fs, Disk, FileInfo, FileControl = FakeDisk.new()

// There's no folder named new.
fn make_files() {
  io.make_folders("art/deep")
  io.save("art/a", "")
  io.save("a", "")
  file_details.make_hard_link("art/a", "twin")
  file_details.make_symlink("art/deep", "to_deep")
  file_details.make_symlink("../a", "art/deep/up")
  file_details.make_symlink("/here/new", "to_new")
  file_details.make_symlink("to_new/b", "to_b")
  file_details.make_symlink("circle", "circle")
}

test "one file is found under any spelling" {
  make_files()
  expect are_same(
    "art/a",
    each(
      "./art//a",
      "/here/art/a",
      "../../here/art/a",
      "new/../art/a",
      "twin",
      "to_deep/../a",
      "to_deep/up",
    ),
  )
}

test "a file that has yet to be made is found under any spelling" {
  make_files()
  expect are_same("new/b", each("new/./b", "new/../new/b", "/here/new/b", "to_new/b", "to_b"))
}

test "different files are told apart" {
  make_files()
  expect not are_same("a", each("art/a", "to_deep/../a", "new/a", "a/a", "A", "circle", "/"))
}
