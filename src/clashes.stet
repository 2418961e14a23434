// Compares a job's outputs with each other, with its separations and with what's in their folder.

import io
import ./jobs { Job, Mistake }
import ./outputs { Output, Outputs }
import ./places

// Refuses outputs that would replace a separation, or each other.
pub fn check_apart(job: Job, outputs: Outputs) {
  saved = [outputs.proof] + films_of(job, outputs)
  for at, output in saved {
    for source in job.sources {
      check_pair(output, source.file, "the separation {source.file}")
    }

    for earlier in saved[..at] {
      check_pair(output, earlier.path.display(), "another output, {earlier.shown}")
    }
  }
}

fn check_pair(output: Output, other: Str, description: Str) {
  is_same = places.are_same(output.path.display(), other) catch e {
    fail Mistake { message: "can't tell where {output.shown} would be saved: {e}" }
  }

  if is_same {
    fail Mistake {
      message: "saving {output.shown} would replace {description}: change --films or --proof",
    }
  }
}

pub fn check_names_are_free(job: Job, outputs: Outputs) {
  for film in films_of(job, outputs) {
    // A name that can't be looked up is left to `save_film`, which won't replace it either.
    is_taken = io.exists(film.path) catch _ { false }
    if is_taken {
      fail Mistake {
        message: "{film.shown} already exists: change --films, or give --replace to save over it",
      }
    }
  }
}

// Returns the folder's films that aren't this run's own files, in numerical order.
pub fn other_films(job: Job, outputs: Outputs) -> List<Output> {
  made = films_of(job, outputs).map(film => film.path.display())
  outputs.list_films().filter(film => {
    path = film.path.display()
    not made.has(path)
      and not places.are_same(path, outputs.proof.path.display())
      and not job.sources.any(source => places.are_same(path, source.file))
  })
}

fn films_of(job: Job, outputs: Outputs) -> List<Output> {
  job.sources.map(source => outputs.film(source))
}
