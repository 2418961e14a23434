import cli
import io
import system
import ./command_line { Options, request_of }
import ./failures { Failure, Trouble, failure_of, no_films }
import ./films { Film }
import ./inks
import ./jobs { Job }
import ./pictures
import ./plans { Plan }
import ./report
import ./sheet

fn main() -> u8 {
  claim never uses files except [run]

  options = cli.read<Options>("halftone") catch e { return cli.report(e) }
  run(options) catch failure {
    io.report(failure.trouble.exit_code, "halftone: {system.unquoted_line(failure.message)}")
  }
}

fn run(options: Options) -> u8 {
  // The report and the image show the plan that was made for these options, and no other.
  claim before plans.make(given) {
    last request_of(options) returned made and identical(given, made)
  }

  claim before report.write(written, _) {
    last plans.make returned made and identical(written, made)
  }

  claim before sheet.draw(drawn) { last plans.make returned made and identical(drawn, made) }

  // So do the films, and nothing is printed or written until their job has been accepted.
  claim before save_films(_, used, given) {
    last plans.make returned made
      and identical(used, made)
      and given.set_number == options.set_number
  }

  claim before save_films(saved, _, _) {
    last job_of returned loaded and loaded is some(accepted) and identical(saved, accepted)
  }

  claim before print(_) { job_of returned _ }
  claim before io.save(_, _, _) { job_of returned _ }
  claim before io.save_new(_, _, _) { job_of returned _ }
  claim before io.make_folders(_, _) { job_of returned _ }

  // Without --replace, only the proof is saved in a way that could replace something.
  claim never uses files except [files.read, io.make_folders, io.save_new, io.save]
  claim before io.save(saved, _, _) {
    options.may_replace or (last proof_path(options) returned named and identical(saved, named))
  }

  // At any other resolution, the proof would print at the wrong size.
  claim before pictures.Picture.png(_, dpi) { dpi == options.dpi }

  request = request_of(options)
  job = job_of(options, request.inks) catch mistake {
    fail Failure { trouble: :bad_request, message: mistake.message }
  }

  plan = plans.make(request) catch refusal {
    failure = failure_of(refusal)
    fail if job is not none and failure.trouble is :no_set {
      no_films(failure.message)
    } else {
      failure
    }
  }

  print(report.write(plan, options.beats))

  // The proof may go in the films' folder. If that can't be made, `save_films` will say so.
  if job is not none and options.chosen_set() <= plan.recommended.size {
    make_film_folder(options) catch _ {}
  }

  path = proof_path(options)
  io.save(path, sheet.draw(plan).png(options.dpi)) catch e {
    fail Failure { trouble: :not_written, message: "can't save the proof image: {e}" }
  }

  print("\nThe proof image is in {path}.\n")
  if job is some(wanted) {
    save_films(wanted, plan, options)
    warn_of_other_films(wanted, options)
  }

  if plan.recommended.is_empty() { Trouble.no_set.exit_code } else { 0 }
}

// Returns none if the user gave no separations.
fn job_of(options: Options, wanted: [inks.Ink]) -> Job? {
  job = jobs.load(options.separations, wanted, try options.width, options.dpi)
  check_outputs(job, options)
  if not options.may_replace { check_names_are_free(job, options) }
  job
}

fn check_outputs(job: Job, options: Options) {
  film_paths = job.sources.map(source => film_path_text(options, source))
  job.check_outputs([proof_path(options).display()] + film_paths)
}

fn check_names_are_free(job: Job, options: Options) {
  for source in job.sources {
    // A name that can't be looked up is left to `save_film`, which won't replace it either.
    is_taken = io.exists(film_path(options, source)) catch _ { false }
    if is_taken {
      fail jobs.Mistake {
        message: "{film_path_text(options, source)} already exists: change --films, or give "
          + "--replace to save over it",
      }
    }
  }
}

fn save_films(job: Job, plan: Plan, options: Options) {
  claim if not options.may_replace { io.save never called }
  claim never uses files except [files.read, io.make_folders, save_film]

  // Each file holds its own ink's film, in the job's one layout, on that ink's screen in the set.
  claim before save_film(path, bytes, _) {
    last film_path(_, source) returned named
      and identical(path, named)
      and last Film.png(film) returned file
      and bytes == file
      and film.layout == job.layout
      and identical(film.separation, source.separation)
      and plan.recommended.get((options.set_number else 1) - 1) is some(ranked)
      and ranked.approved.set.get(source.ink) == film.dot.screen
      and plan.request.inks.get(source.ink) is some(ink)
      and ink.may_use(film.dot.screen)
  }

  number = options.chosen_set()
  chosen =
    plan.recommended.get(number - 1) else fail no_films("there's no recommended SET {number}")
  make_film_folder(options) catch e {
    fail Failure { trouble: :not_written, message: "can't make the folder for the films: {e}" }
  }

  // On a disk that ignores case, a film's clash with a new proof only shows once that's saved.
  check_outputs(job, options) catch mistake {
    fail Failure { trouble: :not_written, message: mistake.message }
  }

  for source in job.sources {
    name = plan.request.inks[source.ink].name
    film =
      Film(job.layout, source.separation, chosen.approved.set[source.ink], source.ink + 1, name)
    save_film(film_path(options, source), film.png(), options.may_replace) catch e {
      fail Failure { trouble: :not_written, message: "can't save the film for {name}: {e}" }
    }

    size = "{film.layout.film_width()} by {film.layout.film_height()} px"
    print(
      "The film for {name}, from SET {number}, is in {film_path_text(options, source)}: {size}.\n"
    )
  }
}

// The name may have been taken since the job was accepted, as by another run.
fn save_film(path: Path, file: [u8], may_replace: Bool) {
  claim before io.save(saved, bytes, _) { may_replace and identical(saved, path) and bytes == file }
  claim before io.save_new(saved, bytes, _) { identical(saved, path) and bytes == file }

  if may_replace { io.save(path, file) } else { io.save_new(path, file) }
}

fn warn_of_other_films(job: Job, options: Options) {
  others = other_films(job, options) catch e {
    // Finding other films doesn't change the exit code, so nor does this.
    io.print_error("halftone: can't look for other films, so check the folder yourself: {e}")
    return
  }

  for path in others {
    print("{path} wasn't made by this run, and may be from another set: check its label.\n")
  }
}

// Returns the paths of the folder's films that aren't this run's own files, in numerical order.
fn other_films(job: Job, options: Options) -> List<Text> {
  folder: Path = if options.films is some(given) { given.path() } else { "." }
  made = job.sources.map(source => film_path_text(options, source))
  image = proof_path(options).display()
  io.list_names(folder)
    .filter(name => is_film_name(name))
    .sorted_by(name => (name.size, name[..]))  // A number may be too long for an Int.
    .map(name => in_film_folder(options, name))
    .filter(path => not made.has(path) and not job.is_separation_or_proof(path, image))
}

fn is_film_name(name: Str) -> Bool {
  rest = name.strip_prefix("film-") else return false
  number = rest.strip_suffix(".png") else return false
  number != "" and not number.starts_with("0") and number.bytes.all(byte => byte.is_digit())
}

fn make_film_folder(options: Options) {
  if options.films is some(folder) { io.make_folders(folder.path()) }
}

fn proof_path(options: Options) -> Path {
  if options.proof is some(file) { file.path() } else { "halftone-proof.png" }
}

fn film_path(options: Options, source: jobs.Source) -> Path {
  number = source.ink + 1
  if options.films is some(folder) {
    "{folder.path()}/film-{number}.png"
  } else {
    "film-{number}.png"
  }
}

fn film_path_text(options: Options, source: jobs.Source) -> Text {
  in_film_folder(options, "film-{source.ink + 1}.png")
}

// A Path would print with a ./ or a second slash that the user didn't write.
fn in_film_folder(options: Options, name: Str) -> Text {
  folder = if options.films is some(given) { "{given.text().trim_suffix("/")}/" } else { "" }
  "{folder}{name}"
}

fn print(text: Str) {
  io.write_stdout(text) catch e {
    fail Failure { trouble: :not_written, message: "the report is incomplete: {e}" }
  }
}
