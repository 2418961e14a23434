import cli
import io
import system
import ./clashes
import ./command_line { Options, request_of }
import ./failures { Failure, Trouble, failure_of, no_films }
import ./inks
import ./jobs { Job }
import ./outputs { Outputs }
import ./pictures
import ./plans
import ./report
import ./sheet
import ./writing

fn main() -> u8 {
  claim never uses files except [run]

  options = cli.read<Options>("halftone") catch e { return cli.report(e) }
  run(options) catch failure {
    io.report(failure.trouble.exit_code, "halftone: {system.unquoted_line(failure.message)}")
  }
}

fn run(options: Options) -> u8 {
  // The report and the image show the plan that was made for these options, and no other.
  claim before plans.make(given) {
    last request_of(options) returned made and identical(given, made)
  }

  claim before report.write(written, _) {
    last plans.make returned made and identical(written, made)
  }

  claim before sheet.draw(drawn) { last plans.make returned made and identical(drawn, made) }

  // So do the films, and nothing is printed or written until their job has been accepted.
  claim before writing.save_films(_, _, used, number) {
    last plans.make returned made
      and identical(used, made)
      and number == (options.set_number else 1)
  }

  claim before writing.save_films(saved, named, _, _) {
    last job_of(outputs: checked) returned loaded
      and loaded is some(accepted)
      and identical(saved, accepted)
      and identical(named, checked)
  }

  claim before writing.print(_) { job_of returned _ }
  claim before io.save(_, _, _) { job_of returned _ }
  claim before io.save_new(_, _, _) { job_of returned _ }
  claim before io.make_folders(_, _) { job_of returned _ }

  // Without --replace, only the proof is saved in a way that could replace something.
  claim never uses files except [files.read, io.make_folders, io.save_new, io.save]
  claim before io.save(saved, _, _) {
    options.may_replace
      or (last Outputs.new(options) returned named and identical(saved, named.proof.path))
  }

  // At any other resolution, the proof would print at the wrong size.
  claim before pictures.Picture.png(_, dpi) { dpi == options.dpi }

  request = request_of(options)
  outputs = Outputs(options)
  job = job_of(options, request.inks, outputs) catch mistake {
    fail Failure { trouble: :bad_request, message: mistake.message }
  }

  plan = plans.make(request) catch refusal {
    failure = failure_of(refusal)
    fail if job is not none and failure.trouble is :no_set {
      no_films(failure.message)
    } else {
      failure
    }
  }

  writing.print(report.write(plan, options.beats))

  // The proof may go in the films' folder. If that can't be made, `save_films` will say so.
  if job is not none and options.chosen_set() <= plan.recommended.size {
    outputs.make_folder() catch _ {}
  }

  writing.save_proof(sheet.draw(plan).png(options.dpi), outputs)
  if job is some(wanted) {
    writing.save_films(wanted, outputs, plan, options.chosen_set())
    writing.warn_of_other_films(wanted, outputs)
  }

  if plan.recommended.is_empty() { Trouble.no_set.exit_code } else { 0 }
}

// Returns none if the user gave no separations.
fn job_of(options: Options, wanted: [inks.Ink], outputs: Outputs) -> Job? {
  job = jobs.load(options.separations, wanted, try options.width, options.dpi)
  clashes.check_apart(job, outputs)
  if not outputs.may_replace { clashes.check_names_are_free(job, outputs) }
  job
}
