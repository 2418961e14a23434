import cli
import io
import system
import ./clashes
import ./command_line { Options, request_of }
import ./failures { Failure, Trouble, failure_of, no_films }
import ./films { Film }
import ./inks
import ./jobs { Job }
import ./outputs { Outputs }
import ./pictures
import ./plans { Plan }
import ./report
import ./search
import ./sheet

fn main() -> u8 {
  claim never uses files except [run]

  options = cli.read<Options>("halftone") catch e { return cli.report(e) }
  run(options) catch failure {
    io.report(failure.trouble.exit_code, "halftone: {system.unquoted_line(failure.message)}")
  }
}

fn run(options: Options) -> u8 {
  // The report and the image show the plan that was made for these options, and no other.
  claim before plans.make(given) {
    last request_of(options) returned made and identical(given, made)
  }

  claim before report.write(written, _) {
    last plans.make returned made and identical(written, made)
  }

  claim before sheet.draw(drawn) { last plans.make returned made and identical(drawn, made) }

  // So do the films, and nothing is printed or written until their job has been accepted.
  claim before save_films(_, _, used, number) {
    last plans.make returned made
      and identical(used, made)
      and number == (options.set_number else 1)
  }

  claim before save_films(saved, named, _, _) {
    last job_of(outputs: checked) returned loaded
      and loaded is some(accepted)
      and identical(saved, accepted)
      and identical(named, checked)
  }

  claim before print(_) { job_of returned _ }
  claim before io.save(_, _, _) { job_of returned _ }
  claim before io.save_new(_, _, _) { job_of returned _ }
  claim before io.make_folders(_, _) { job_of returned _ }

  // Without --replace, only the proof is saved in a way that could replace something.
  claim never uses files except [files.read, io.make_folders, io.save_new, io.save]
  claim before io.save(saved, _, _) {
    options.may_replace
      or (last Outputs.new(options) returned named and identical(saved, named.proof.path))
  }

  // At any other resolution, the proof would print at the wrong size.
  claim before pictures.Picture.png(_, dpi) { dpi == options.dpi }

  request = request_of(options)
  outputs = Outputs(options)
  job = job_of(options, request.inks, outputs) catch mistake {
    fail Failure { trouble: :bad_request, message: mistake.message }
  }

  plan = plans.make(request) catch refusal {
    failure = failure_of(refusal)
    fail if job is not none and failure.trouble is :no_set {
      no_films(failure.message)
    } else {
      failure
    }
  }

  print(report.write(plan, options.beats))

  // The proof may go in the films' folder. If that can't be made, `save_films` will say so.
  if job is not none and options.chosen_set() <= plan.recommended.size {
    outputs.make_folder() catch _ {}
  }

  io.save(outputs.proof.path, sheet.draw(plan).png(options.dpi)) catch e {
    fail Failure { trouble: :not_written, message: "can't save the proof image: {e}" }
  }

  print("\nThe proof image is in {outputs.proof.shown}.\n")
  if job is some(wanted) {
    save_films(wanted, outputs, plan, options.chosen_set())
    warn_of_other_films(wanted, outputs)
  }

  if plan.recommended.is_empty() { Trouble.no_set.exit_code } else { 0 }
}

// Returns none if the user gave no separations.
fn job_of(options: Options, wanted: [inks.Ink], outputs: Outputs) -> Job? {
  job = jobs.load(options.separations, wanted, try options.width, options.dpi)
  clashes.check_apart(job, outputs)
  if not outputs.may_replace { clashes.check_names_are_free(job, outputs) }
  job
}

fn save_films(job: Job, outputs: Outputs, plan: Plan, number: search.Count) {
  claim if not outputs.may_replace { io.save never called }
  claim never uses files except [files.read, io.make_folders, save_film]

  // Each file holds its own ink's film, in the job's one layout, on that ink's screen in the set.
  claim before save_film(path, bytes, _) {
    last Outputs.film(_, source) returned named
      and identical(path, named.path)
      and last Film.png(film) returned file
      and bytes == file
      and film.layout == job.layout
      and identical(film.separation, source.separation)
      and plan.recommended.get(number - 1) is some(ranked)
      and ranked.approved.set.get(source.ink) == film.dot.screen
      and plan.request.inks.get(source.ink) is some(ink)
      and ink.may_use(film.dot.screen)
  }

  chosen =
    plan.recommended.get(number - 1) else fail no_films("there's no recommended SET {number}")
  outputs.make_folder() catch e {
    fail Failure { trouble: :not_written, message: "can't make the folder for the films: {e}" }
  }

  // On a disk that ignores case, a film's clash with a new proof only shows once that's saved.
  clashes.check_apart(job, outputs) catch mistake {
    fail Failure { trouble: :not_written, message: mistake.message }
  }

  for source in job.sources {
    name = plan.request.inks[source.ink].name
    film =
      Film(job.layout, source.separation, chosen.approved.set[source.ink], source.ink + 1, name)
    output = outputs.film(source)
    save_film(output.path, film.png(), outputs.may_replace) catch e {
      fail Failure { trouble: :not_written, message: "can't save the film for {name}: {e}" }
    }

    size = "{film.layout.film_width()} by {film.layout.film_height()} px"
    print("The film for {name}, from SET {number}, is in {output.shown}: {size}.\n")
  }
}

// The name may have been taken since the job was accepted, as by another run.
fn save_film(path: Path, file: [u8], may_replace: Bool) {
  claim before io.save(saved, bytes, _) { may_replace and identical(saved, path) and bytes == file }
  claim before io.save_new(saved, bytes, _) { identical(saved, path) and bytes == file }

  if may_replace { io.save(path, file) } else { io.save_new(path, file) }
}

fn warn_of_other_films(job: Job, outputs: Outputs) {
  others = clashes.other_films(job, outputs) catch e {
    // Finding other films doesn't change the exit code, so nor does this.
    io.print_error("halftone: can't look for other films, so check the folder yourself: {e}")
    return
  }

  for film in others {
    print("{film.shown} wasn't made by this run, and may be from another set: check its label.\n")
  }
}

fn print(text: Str) {
  io.write_stdout(text) catch e {
    fail Failure { trouble: :not_written, message: "the report is incomplete: {e}" }
  }
}
