// The one-word state of a reading, which gives it its color and its icon wherever it's drawn.
import ./controls { Check }
import ./nutrients { Nutrient }
import ./results { Outcome }
import ./run { Run }

pub table Status | label: Str {
  passed         | "Control passed"
  failed         | "Control failed"
  within         | "Reportable"
  outside        | "Outside limits"
  rerun          | "Needs a rerun"
  waiting        | "Waiting"
  superseded     | "Not used"
}

pub fn of_check(check: Check) -> Status {
  if check.has_failed() { :failed } else if check == :unread { :waiting } else { :passed }
}

pub fn of_outcome(outcome: Outcome) -> Status {
  match outcome {
    :settled(finding) => if finding.side == :within { :within } else { :outside }
    :waiting(_) => :waiting
    :ruled_out(_) => :rerun
  }
}

// Returns none for a nutrient that a rerun isn't for.
pub fn at(run: Run, position: Size, nutrient: Nutrient) -> Status? {
  if controls.check_at(run, position, nutrient) is some(check) { return of_check(check) }
  portion = try run.vials[position].portion()
  if not portion.wants.of(nutrient) { return none }

  attempt = try results.deciding_attempt(run, portion.sample_id, nutrient)
  if attempt.position == position { of_outcome(attempt.outcome) } else { :superseded }
}
