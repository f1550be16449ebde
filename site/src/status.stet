// The one-word state of a reading, which gives it its color and its icon wherever it's drawn.
import ./controls { Check }
import ./nutrients { Nutrient }
import ./results { Attempt }
import ./run { Run }

pub table Status | label: Str {
  passed         | "Control passed"
  failed         | "Control failed"
  within         | "Reportable"
  outside        | "Outside limits"
  rerun          | "Needs a rerun"
  waiting        | "Waiting"
  superseded     | "Not used"
}

pub fn of_check(check: Check) -> Status {
  if check.has_failed() { :failed } else if check == :unread { :waiting } else { :passed }
}

// A nutrient that no vial is for has no attempt.
pub fn of_attempt(attempt: Attempt?) -> Status {
  some(it) = attempt else return :rerun
  match it.outcome {
    :settled(finding) => if finding.side == :within { :within } else { :outside }
    :waiting(_) => :waiting
    :ruled_out(_) => :rerun
  }
}

// Returns none for a nutrient that a rerun isn't for.
pub fn at(run: Run, position: Size, nutrient: Nutrient) -> Status? {
  if controls.check_at(run, position, nutrient) is some(check) { return of_check(check) }
  portion = try run.vials[position].portion()
  if not portion.wants.of(nutrient) { return none }

  attempt = try results.deciding_attempt(run, portion.sample_id, nutrient)
  if attempt.position == position { of_attempt(attempt) } else { :superseded }
}

// The vial is a control that failed, or gives its sample a result that's outside the limits.
spec fn fails_for(run: Run, position: Size, nutrient: Nutrient) -> Bool {
  controls.has_failed(run, position, nutrient)
    or (position < run.vials.size
      and run.vials[position].contents is :portion(portion)
      and results.deciding_attempt(run, portion.sample_id, nutrient) is some(attempt)
      and attempt.position == position
      and attempt.outcome is :settled(finding)
      and finding.side != :within)
}

pub fn has_failure(run: Run, position: Size) -> Bool {
  require position < run.vials.size
  claim result == any nutrient: Nutrient { fails_for(run, position, nutrient) }

  Nutrient.all.any(nutrient => at(run, position, nutrient) is some(:failed | :outside))
}

// Whether removing a vial could make a failure go away. That's so if it has one, and also if it's a
// control that a failed result rests on, since that result might then be rerun.
pub fn bears_failure(run: Run, vial_id: Int) -> Bool {
  claim result == any position, vial in run.vials {
    vial.id == vial_id and any other in 0..run.vials.size {
      (other == position or (vial.is_control() and controls.rests_on(run.vials, other, position)))
        and any nutrient: Nutrient { fails_for(run, other, nutrient) }
    }
  }

  for position, vial in run.vials {
    if vial.id != vial_id { continue }
    if has_failure(run, position) { return true }
    if not vial.is_control() { continue }
    resting = controls.reach(run.vials, position)
    if resting.any(other => has_failure(run, other)) { return true }
  }

  false
}
