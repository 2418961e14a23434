// Names the files that a run saves. Checking, saving and listing them all go by these names.

import cli
import io
import ./command_line { Options }
import ./jobs { Source }

const film_prefix = "film-"
const film_suffix = ".png"

// `path` is the file. `shown` is only for messages, since a film's Path would print with a ./ or a
// second slash that the user didn't write.
pub data Output { path: Path, shown: Text }

pub type Outputs { pub readonly proof: Output, pub readonly may_replace: Bool, folder: Folder }

pub fn Outputs.new(options: Options) -> Outputs {
  path: Path = if options.proof is some(file) { file.path() } else { "halftone-proof.png" }
  Outputs {
    proof: Output { path, shown: path.display() },
    may_replace: options.may_replace,
    folder: Folder(options.films),
  }
}

pub fn Outputs.film(self, source: Source) -> Output {
  @folder.file("{film_prefix}{source.ink + 1}{film_suffix}")
}

// Returns all that's in the folder under a film's name, in numerical order.
pub fn Outputs.list_films(self) -> List<Output> {
  io.list_names(@folder.path)
    .filter(name => is_film_name(name))
    .sorted_by(name => (name.size, name[..]))  // A number may be too long for an Int.
    .map(name => @folder.file(name))
}

fn is_film_name(name: Str) -> Bool {
  rest = name.strip_prefix(film_prefix) else return false
  number = rest.strip_suffix(film_suffix) else return false
  number != "" and not number.starts_with("0") and number.bytes.all(byte => byte.is_digit())
}

pub fn Outputs.make_folder(self) {
  if @folder.may_be_missing { io.make_folders(@folder.path) }
}

// Where the films go. `shown_prefix` is what a message puts before a film's name.
data Folder { path: Path, shown_prefix: Text, may_be_missing: Bool }

// Without --films, it's the working folder.
fn Folder.new(films: cli.File?) -> Folder {
  given = films else return Folder { path: ".", shown_prefix: "", may_be_missing: false }
  Folder {
    path: given.path(),
    shown_prefix: "{given.text().trim_suffix("/")}/",
    may_be_missing: true,
  }
}

fn Folder.file(self, name: Str) -> Output {
  Output { path: "{@path}/{name}", shown: "{@shown_prefix}{name}" }
}
