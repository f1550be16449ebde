// Decides which results can be reported, and why the others can't.
import ./controls
import ./figure { Figure }
import ./limits { Side }
import ./measurement { Amount }
import ./nutrients { Nutrient }
import ./quantities { as_reading }
import ./run { Portion, Product, Run, Vial }

// A result that can be reported. `before` and `after` are the positions of its two controls.
pub data Finding { amount: Amount, side: Side, before: Size, after: Size }

// Something that has yet to be entered.
pub type Gap = reading | preparation | control_after | control_reading(position: Size)

// Something that only another measurement can put right. A control that failed on another day is in
// both lists of positions.
pub type Fault =
  | bad_controls(failed: List<Size>, from_other_days: List<Size>)
  | no_control_before
  | over_range
  | far_negative
  | too_dilute(bound: Figure)

pub type Outcome = settled(Finding) | waiting(Gap) | ruled_out(Fault)

// It's a valid result, and it's outside its limits.
fn Outcome.is_outside(self) -> Bool { self is :settled(finding) and finding.side != :within }

// What became of one nutrient in the vial at `position`.
pub data Attempt { position: Size, outcome: Outcome }

// The finding comes from a vial of this sample that stands between two passed controls of its day,
// and is true to that vial's reading, its preparation and the limits of the sample's product.
pub spec fn is_sound(
  finding: Finding,
  run: Run,
  position: Int,
  sample_id: Int,
  nutrient: Nutrient,
) -> Bool {
  0 <= position < run.vials.size
    and controls.is_bracketed(run, finding.before, position, finding.after, nutrient)
    and finding.amount.figure().trillionths > 0
    and run.vials[position].contents is :portion(portion)
    and portion.sample_id == sample_id
    and run.product_of(sample_id) is some(product)
    and run.vials[position].readings.of(nutrient) is some(reading)
    and measurement.preparation_of(portion, product.serving) is some(preparation)
    and measurement.is_faithful(
      finding.amount,
      finding.side,
      reading,
      preparation,
      run.methods.of(nutrient),
      product.limits.of(nutrient),
    )
}

// What's said to be missing or wrong really is, so no result is held back or rerun without cause.
spec fn has_cause(outcome: Outcome, run: Run, position: Size, nutrient: Nutrient) -> Bool {
  position < run.vials.size
    and run.vials[position].contents is :portion(portion)
    and run.product_of(portion.sample_id) is some(product)
    and match (outcome, run.vials[position].readings.of(nutrient)) {
      (:settled(_), _) => true
      (:waiting(:reading), reading) => reading is none
      (:waiting(:preparation), _) => measurement.preparation_of(portion, product.serving) is none
      (:waiting(:control_after), _) => has_no_control(run.vials, position + 1, run.vials.size)
      (:waiting(:control_reading(control)), _) => {
        controls.rests_on(run.vials, position, control)
          and run.vials[control].contents is :control(_)
          and run.vials[control].readings.of(nutrient) is none
      }
      (:ruled_out(:bad_controls(failed, others)), _) => failed.size + others.size > 0
      (:ruled_out(:no_control_before), _) => has_no_control(run.vials, 0, position)
      (:ruled_out(:over_range), some(reading)) =>
        reading > as_reading(run.methods.of(nutrient).highest)
      (:ruled_out(:far_negative), some(reading)) =>
        reading.units + as_reading(run.methods.of(nutrient).lowest).units < 0
      (:ruled_out(:too_dilute(_)), some(reading)) => {
        reading < as_reading(run.methods.of(nutrient).lowest)
          and measurement.preparation_of(portion, product.serving) is some(preparation)
          and measurement.per_serving(as_reading(run.methods.of(nutrient).lowest), preparation)
            .is_over_any(product.limits.of(nutrient))
      }
      (:ruled_out(_), none) => false
    }
}

spec fn has_no_control(vials: [Vial], from: Int, to: Int) -> Bool {
  every position in max(from, 0)..min(to, vials.size) {
    vials[position].contents is not :control(_)
  }
}

spec fn blames(outcome: Outcome, control: Size) -> Bool {
  outcome is :ruled_out(:bad_controls(failed, _)) and failed.has(control)
}

spec fn blames_day(outcome: Outcome, control: Size) -> Bool {
  outcome is :ruled_out(:bad_controls(_, from_other_days)) and from_other_days.has(control)
}

// Returns none for a control, and for a nutrient that a rerun isn't for.
pub fn assess(run: Run, position: Size, nutrient: Nutrient) -> Outcome? {
  require position < run.vials.size
  claim never panics
  claim terminates
  claim if result is some(:settled(finding)) {
    run.vials[position].contents is :portion(portion)
      and is_sound(finding, run, position, portion.sample_id, nutrient)
  }

  claim (result is not none)
    == (run.vials[position].contents is :portion(portion)
      and portion.wants.of(nutrient)
      and run.product_of(portion.sample_id) is not none)
  claim if result is some(outcome) { has_cause(outcome, run, position, nutrient) }

  // A failed control rules out, by name, just the samples that rest on it.
  claim if result is some(outcome) {
    every control: Size {
      blames(outcome, control)
        == (controls.has_failed(run, control, nutrient)
          and controls.rests_on(run.vials, position, control))
    }
  }

  // So does a control from another day, whether or not it has been read.
  claim if result is some(outcome) {
    every control: Size {
      blames_day(outcome, control)
        == (controls.rests_on(run.vials, position, control)
          and run.vials[control].contents is :control(_)
          and run.day_at(control) != run.day_at(position))
    }
  }

  :portion(portion) = run.vials[position].contents else return none
  if not portion.wants.of(nutrient) { return none }
  assess_portion(run, position, portion, try run.product_of(portion.sample_id), nutrient)
}

// What's known to be wrong comes before what's missing, so that a rerun is called for early.
fn assess_portion(
  run: Run,
  position: Size,
  portion: Portion,
  product: Product,
  nutrient: Nutrient,
) -> Outcome {
  nearest = nearest_controls(run.vials, position)
  failed = nearest.filter(it => failed_its_check(run, it, nutrient))
  from_other_days = nearest.filter(it => run.day_at(it) != run.day_at(position))
  if not failed.is_empty() or not from_other_days.is_empty() {
    return :ruled_out(:bad_controls(failed, from_other_days))
  }

  before = controls.before(run.vials, position) else return :ruled_out(:no_control_before)

  reading = run.vials[position].readings.of(nutrient) else return :waiting(:reading)
  preparation =
    measurement.preparation_of(portion, product.serving) else return :waiting(:preparation)
  limits = product.limits.of(nutrient)
  match measurement.measure(reading, preparation, run.methods.of(nutrient), limits) {
    :over_range => :ruled_out(:over_range)
    :far_negative => :ruled_out(:far_negative)
    :too_dilute(bound) => :ruled_out(:too_dilute(bound))
    :judged(amount, side) => {
      after = controls.after(run.vials, position) else return :waiting(:control_after)
      if not passed_its_check(run, before, nutrient) { return :waiting(:control_reading(before)) }
      if not passed_its_check(run, after, nutrient) { return :waiting(:control_reading(after)) }
      :settled(Finding { amount, side, before, after })
    }
  }
}

fn passed_its_check(run: Run, position: Size, nutrient: Nutrient) -> Bool {
  controls.check_at(run, position, nutrient) is some(:passed(_))
}

fn nearest_controls(vials: [Vial], position: Size) -> List<Size> {
  var nearest = List<Size>()
  if controls.before(vials, position) is some(before) { nearest.push(before) }
  if controls.after(vials, position) is some(after) { nearest.push(after) }
  nearest
}

// The claims judge this by controls.has_failed, which is worked out apart from it.
fn failed_its_check(run: Run, position: Size, nutrient: Nutrient) -> Bool {
  controls.check_at(run, position, nutrient) is some(check) and check.has_failed()
}

// A reading between two passed controls of its day is never held back if it's in range, or if it's
// under the range, but not far negative, and no limit lies under its bound.
pub proof fn good_readings_are_reported(
  run: Run,
  before: Size,
  position: Size,
  after: Size,
  nutrient: Nutrient,
) {
  require controls.is_bracketed(run, before, position, after, nutrient)

  spec method = run.methods.of(nutrient)
  claim if run.vials[position].contents is :portion(portion)
      and portion.wants.of(nutrient)
      and portion.weight is not none
      and portion.volume is not none
      and portion.dilution is not none
      and run.product_of(portion.sample_id) is not none
      and run.vials[position].readings.of(nutrient) is some(reading)
      and as_reading(method.lowest) <= reading <= as_reading(method.highest) {
    assess(run, position, nutrient) is some(:settled(_))
  }

  claim if run.vials[position].contents is :portion(portion)
      and portion.wants.of(nutrient)
      and run.product_of(portion.sample_id) is some(product)
      and measurement.preparation_of(portion, product.serving) is some(preparation)
      and run.vials[position].readings.of(nutrient) is some(reading)
      and -as_reading(method.lowest).units <= reading.units < as_reading(method.lowest).units
      and not measurement.per_serving(as_reading(method.lowest), preparation)
        .is_over_any(product.limits.of(nutrient)) {
    assess(run, position, nutrient) is some(:settled(Finding { amount: :less_than(_), .. }))
  }
}

// What became of the vial at `position`, if it holds this sample and was read for this nutrient.
pub spec fn outcome_for(run: Run, position: Size, sample_id: Int, nutrient: Nutrient) -> Outcome? {
  if position < run.vials.size
      and run.vials[position].contents is :portion(portion)
      and portion.sample_id == sample_id {
    assess(run, position, nutrient)
  } else {
    none
  }
}

// The attempt that speaks for a sample is its first valid one that's outside the limits. Without
// one, it's the first that isn't ruled out, or else the last. So no pass hides a valid failure,
// whichever was read first.
pub fn deciding_attempt(run: Run, sample_id: Int, nutrient: Nutrient) -> Attempt? {
  claim never panics
  claim terminates
  claim if result is some(attempt) and attempt.outcome is :settled(finding) {
    is_sound(finding, run, attempt.position, sample_id, nutrient)
  }

  claim if result is some(attempt) {
    outcome_for(run, attempt.position, sample_id, nutrient) == attempt.outcome
  }

  claim every position in 0..run.vials.size {
    if outcome_for(run, position, sample_id, nutrient) is some(outcome) and outcome.is_outside() {
      result is some(attempt) and attempt.outcome.is_outside() and attempt.position <= position
    }
  }

  // Otherwise, however many reruns it takes, the search passes just the attempts that are ruled
  // out.
  claim every position in 0..run.vials.size {
    if outcome_for(run, position, sample_id, nutrient) is some(outcome) {
      result is some(attempt)
        and if not attempt.outcome.is_outside() {
          (if position < attempt.position { outcome is :ruled_out(_) })
            and (if position > attempt.position { attempt.outcome is not :ruled_out(_) })
        }
    }
  }

  var chosen: Attempt? = none
  for position, vial in run.vials {
    // With no failure so far, `chosen` is the first attempt that isn't ruled out, or else the last.
    invariant if chosen is some(attempt) {
      outcome_for(run, attempt.position, sample_id, nutrient) == attempt.outcome
    }

    invariant every earlier in 0..position {
      if outcome_for(run, earlier, sample_id, nutrient) is some(outcome) {
        chosen is some(attempt)
          and (if earlier < attempt.position { outcome is :ruled_out(_) })
          and (if earlier > attempt.position { attempt.outcome is not :ruled_out(_) })
      }
    }

    if not vial.measures(sample_id, nutrient) { continue }
    outcome = assess(run, position, nutrient) else continue
    if outcome.is_outside() { return Attempt { position, outcome } }
    if chosen?.outcome is none | some(:ruled_out(_)) { chosen = Attempt { position, outcome } }
  }

  chosen
}
