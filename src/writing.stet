// Prints a run's text, and saves its proof image and its films.

import io
import ./clashes
import ./counts { SetNumber }
import ./failures { Failure, no_films }
import ./films { Film }
import ./jobs { Job }
import ./outputs { Outputs }
import ./plans { Plan }

pub fn print(text: Str) {
  io.write_stdout(text) catch e {
    fail Failure { trouble: :not_written, message: "the report is incomplete: {e}" }
  }
}

pub fn save_proof(file: [u8], outputs: Outputs) {
  io.save(outputs.proof.path, file) catch e {
    fail Failure { trouble: :not_written, message: "can't save the proof image: {e}" }
  }

  print("\nThe proof image is in {outputs.proof.shown}.\n")
}

pub fn save_films(job: Job, outputs: Outputs, plan: Plan, number: SetNumber) {
  claim if not outputs.may_replace { io.save never called }
  claim never uses files except [files.read, io.make_folders, save_film]

  // Each file holds its own ink's film, in the job's one layout, on that ink's screen in the set.
  claim before save_film(path, bytes, _) {
    last Outputs.film(_, source) returned named
      and identical(path, named.path)
      and last Film.png(film) returned file
      and bytes == file
      and film.layout == job.layout
      and identical(film.separation, source.separation)
      and plan.recommended.get(number - 1) is some(ranked)
      and ranked.approved.set.get(source.ink) == film.dot.screen
      and plan.request.inks.get(source.ink) is some(ink)
      and ink.may_use(film.dot.screen)
  }

  chosen =
    plan.recommended.get(number - 1) else fail no_films("there's no recommended SET {number}")
  outputs.make_folder() catch e {
    fail Failure { trouble: :not_written, message: "can't make the folder for the films: {e}" }
  }

  // On a disk that ignores case, a film's clash with a new proof only shows once that's saved.
  clashes.check_apart(job, outputs) catch mistake {
    fail Failure { trouble: :not_written, message: mistake.message }
  }

  for source in job.sources {
    name = plan.request.inks[source.ink].name
    film =
      Film(job.layout, source.separation, chosen.approved.set[source.ink], source.ink + 1, name)
    output = outputs.film(source)
    save_film(output.path, film.png(), outputs.may_replace) catch e {
      fail Failure { trouble: :not_written, message: "can't save the film for {name}: {e}" }
    }

    size = "{film.layout.film_width()} by {film.layout.film_height()} px"
    print("The film for {name}, from SET {number}, is in {output.shown}: {size}.\n")
  }
}

// The name may have been taken since the job was accepted, as by another run.
fn save_film(path: Path, file: [u8], may_replace: Bool) {
  claim before io.save(saved, bytes, _) { may_replace and identical(saved, path) and bytes == file }
  claim before io.save_new(saved, bytes, _) { identical(saved, path) and bytes == file }

  if may_replace { io.save(path, file) } else { io.save_new(path, file) }
}

pub fn warn_of_other_films(job: Job, outputs: Outputs) {
  others = clashes.other_films(job, outputs) catch e {
    // Finding other films doesn't change the exit code, so nor does this.
    io.print_error("halftone: can't look for other films, so check the folder yourself: {e}")
    return
  }

  for film in others {
    print("{film.shown} wasn't made by this run, and may be from another set: check its label.\n")
  }
}
