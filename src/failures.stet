// Why a run can end early, with its message and its exit code.

import ./plans

pub table Trouble | exit_code: u8 {
  no_set          | 1
  bad_request     | 2
  not_written     | 3
}

pub data Failure { trouble: Trouble, message: Text }

pub fn no_films(reason: Str) -> Failure {
  Failure { trouble: :no_set, message: "no films were made, since {reason}" }
}

pub fn failure_of(refusal: plans.Refusal) -> Failure {
  match refusal {
    :repeated_name(name) => Failure { trouble: :bad_request, message: "two inks are named {name}" }
    :too_many_sums => Failure {
      trouble: :bad_request,
      message: "there would be too many sums to test: use fewer inks or a lower --order",
    }
    :no_grid(name, true) => Failure {
      trouble: :no_set,
      message: "the --keep step for {name} isn't near enough to its spacing and angle: check "
        + "those, or widen --spacing-tolerance or --angle-tolerance",
    }
    :no_grid(name, false) => Failure {
      trouble: :no_set,
      message: "no whole-number grid is near enough for {name}: space its dots further apart, "
        + "or widen --spacing-tolerance or --angle-tolerance",
    }
  }
}
