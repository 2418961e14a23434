// Reads the separations that the user wants films of, and checks that they belong together.

import io
import ./inks { Ink }
import ./layouts { Layout }
import ./lengths { Dpi, Millimeters }
import ./pgm
import ./places
import ./png_reader
import ./separations { Separation }

// `ink` is a position among all the inks, from 0.
pub data Source { ink: Int, file: Text, separation: Separation }

// There's a film for each source. They're in the inks' order, and all have the one layout.
pub data Job { layout: Layout, sources: List<Source> }

pub data Mistake { message: Text }

// Each of `words` is INK:FILE.
pub fn load(words: [Text], wanted: [Ink], width: Millimeters, dpi: Dpi) -> Job {
  require words.size > 0
  claim if succeeds {
    result.layout.film_width() <= 40_000 and result.layout.film_height() <= 40_000
  }

  var sources = List<Source>()
  for (ink, file) in files_by_ink(words, wanted) {
    sources.push(Source { ink, file, separation: read_separation(file) })
  }

  shape = sources[0].separation.shape
  if sources.first_where(source => source.separation.shape != shape) is some(odd) {
    fail Mistake {
      message: "the separations differ in size: {size_text(sources[0])}, but {size_text(odd)}",
    }
  }

  layout = layouts.fit(shape, width, dpi) catch problem {
    fail Mistake { message: problem.message }
  }

  Job { layout, sources }
}

fn files_by_ink(words: [Text], wanted: [Ink]) -> List<(Int, Text)> {
  var files = List<(Int, Text)>()
  for word in words {
    (name, rest) = word.cut(':')
    file = rest else ""
    if name.is_empty() or file.is_empty() {
      fail Mistake { message: "--separation {word}: write it as INK:FILE, as in cyan:cyan.png" }
    }

    ink = wanted.find_where(known => known.name == name)
      else fail Mistake { message: "--separation {word}: no ink is named {name}" }
    if files.any(((earlier, _)) => earlier == ink) {
      fail Mistake { message: "{name} has more than one --separation" }
    }

    files.push((ink, file))
  }

  files.sorted_by(((ink, _)) => ink)
}

fn read_separation(file: Str) -> Separation {
  bytes = io.read(places.path_of(file)) catch e {
    fail Mistake { message: "can't read the separation {e.unquoted()}" }
  }

  (if pgm.is_pgm(bytes) { pgm.decode(bytes) } else { png_reader.decode(bytes) }) catch problem {
    fail Mistake { message: "the separation {file} {problem.message}" }
  }
}

fn size_text(source: Source) -> Text {
  "{source.file} is {source.separation.shape.width} by {source.separation.shape.height} px"
}
