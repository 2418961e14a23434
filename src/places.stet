// Tells whether two paths lead to one file, even if it or its folders have yet to be made.

import file_details
import io
import system

// No system follows more links than this, so a path that has more can't be read or saved.
const max_links = 64

pub fn are_same(first: Str, second: Str) -> Bool {
  (one, other) = (destination(first), destination(second))

  // A file that exists may have other names too. One that can't be looked at can't be replaced.
  one == other or (io.is_same_file(path_of(one), path_of(other)) catch _ { false })
}

// Only pass text that the user chose as a path, or that such a path's links lead to.
pub fn path_of(text: Str) -> Path { system.any_path(text) }

// Returns the full path, with every link followed. `io.real_path` and `io.is_within` give up at a
// missing folder or a link to one, but the films' folder is made after this check.
fn destination(path: Str) -> Text {
  var reached = if path.starts_with("/") { "" } else { "{io.real_path(".").trim_suffix("/")}" }
  var ahead = names_in(path).reversed(), link_count = 0
  while ahead.pop() is some(name) {
    if name == ".." {
      reached.truncate(reached.find_last('/') else 0)
    } else if link_count < max_links and link_at("{reached}/{name}") is some(target) {
      link_count += 1
      if target.starts_with("/") { reached.clear() }
      ahead.append(names_in(target).reversed())
    } else {
      reached.add("/{name}")
    }
  }

  reached
}

fn names_in(path: Str) -> List<Text> {
  path.split('/').filter(name => name != "" and name != ".").map(name => "{name}")
}

// Returns none if there's no link that could be followed, whatever the reason.
fn link_at(path: Str) -> Text? {
  target = file_details.link_target(path_of(path)) catch _ { return none }
  system.decode_file_name(target)
}
