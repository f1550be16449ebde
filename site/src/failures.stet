// Finds the failures that a change to a run has cleared.
import ./nutrients { Nutrient }
import ./results { Attempt }
import ./run { Run, Sample }
import ./wording

// What was wrong, in the words that the page had for it. Vials count from 1.
pub type Failure = outside(amount: Text) | ruled_out(vial: Int, why: Text)

pub data Cleared { code: Text, nutrient: Nutrient, was: Failure }

// Some vial of a sample with this code has a valid result that's outside its limits.
spec fn is_outside(run: Run, code: Str, nutrient: Nutrient) -> Bool {
  any sample in run.samples {
    sample.code == code and any position in 0..run.vials.size {
      results.outcome_for(run, position, sample.id, nutrient) is some(:settled(finding))
        and finding.side != :within
    }
  }
}

spec fn is_ruled_out(run: Run, position: Size, nutrient: Nutrient) -> Bool {
  position < run.vials.size and results.assess(run, position, nutrient) is some(:ruled_out(_))
}

// The code had a result outside its limits, and no longer has one.
spec fn clears_code(before: Run, after: Run, code: Str, nutrient: Nutrient) -> Bool {
  is_outside(before, code, nutrient) and not is_outside(after, code, nutrient)
}

// The vial that was at `position` was ruled out, and is still there but no longer ruled out.
spec fn clears_vial(before: Run, after: Run, position: Size, nutrient: Nutrient) -> Bool {
  is_ruled_out(before, position, nutrient) and any now in 0..after.vials.size {
    after.vials[now].id == before.vials[position].id and not is_ruled_out(after, now, nutrient)
  }
}

pub fn cleared(before: Run, after: Run) -> List<Cleared> {
  // Each failure that has gone is listed, under the code that it had.
  claim every sample in before.samples {
    every nutrient: Nutrient {
      if clears_code(before, after, sample.code, nutrient) {
        any it in result {
          it.code == sample.code and it.nutrient == nutrient and it.was is :outside(_)
        }
      }
    }
  }

  claim every position in 0..before.vials.size {
    every nutrient: Nutrient {
      if clears_vial(before, after, position, nutrient) {
        any it in result {
          it.code == before.name_at(position)
            and it.nutrient == nutrient
            and it.was is :ruled_out(vial, _)
            and vial == position + 1
        }
      }
    }
  }

  // Nothing else is, so no reason is asked for without cause.
  claim every it in result {
    match it.was {
      :outside(_) => clears_code(before, after, it.code, it.nutrient)
      :ruled_out(vial, _) =>
        1 <= vial <= before.vials.size and clears_vial(before, after, vial - 1, it.nutrient)
    }
  }

  var found = List<Cleared>()
  for sample in before.samples {
    found.extend(Nutrient.all.filter_map(it => cleared_result(before, after, sample, it)))
  }

  for position in 0..before.vials.size {
    found.extend(Nutrient.all.filter_map(it => cleared_vial(before, after, position, it)))
  }

  found
}

fn cleared_result(before: Run, after: Run, sample: Sample, nutrient: Nutrient) -> Cleared? {
  amount = try amount_outside(before, sample, nutrient)
  if after.samples.any(
    it => it.code == sample.code and amount_outside(after, it, nutrient) is not none
  ) {
    return none
  }

  Cleared { code: sample.code, nutrient, was: :outside(amount) }
}

fn amount_outside(run: Run, sample: Sample, nutrient: Nutrient) -> Text? {
  :settled(finding) =
    (try results.deciding_attempt(run, sample.id, nutrient)).outcome else return none
  if finding.side == :within { none } else { finding.amount.text() }
}

fn cleared_vial(before: Run, after: Run, position: Size, nutrient: Nutrient) -> Cleared? {
  outcome = try results.assess(before, position, nutrient)
  if outcome is not :ruled_out(_) { return none }
  for now, vial in after.vials {
    if vial.id == before.vials[position].id
        and results.assess(after, now, nutrient) is not some(:ruled_out(_)) {
      why = wording.reason(before, Attempt { position, outcome }, nutrient)
      return Cleared {
        code: before.name_at(position),
        nutrient,
        was: :ruled_out(position + 1, why),
      }
    }
  }

  none
}

pub fn Cleared.text(self) -> Text {
  match @was {
    :outside(amount) => "{@code}'s {@nutrient.name} was {amount} mg, outside its limits."
    :ruled_out(vial, why) => "{@code}'s {@nutrient.name} in vial {vial} was ruled out. {why}"
  }
}
