// Finds the failures that a change to a run has cleared.
import ./certificate
import ./nutrients { Nutrient }
import ./results { Attempt }
import ./run { Run, Sample }
import ./wording

// What was wrong, in the words that the page had for it. Vials count from 1.
pub type Failure = outside(amount: Text) | ruled_out(vial: Int, why: Text)

pub data Cleared { code: Text, nutrient: Nutrient, was: Failure }

// Some vial of the sample has a valid result that's outside its limits.
spec fn has_result_outside(run: Run, sample_id: Int, nutrient: Nutrient) -> Bool {
  any position in 0..run.vials.size {
    results.outcome_for(run, position, sample_id, nutrient) is some(:settled(finding))
      and finding.side != :within
  }
}

spec fn is_outside(run: Run, code: Str, nutrient: Nutrient) -> Bool {
  any sample in run.samples {
    sample.code == code and has_result_outside(run, sample.id, nutrient)
  }
}

spec fn is_ruled_out(run: Run, position: Size, nutrient: Nutrient) -> Bool {
  position < run.vials.size and results.assess(run, position, nutrient) is some(:ruled_out(_))
}

// The code had a result outside its limits, and no longer has one.
spec fn clears_code(before: Run, after: Run, code: Str, nutrient: Nutrient) -> Bool {
  is_outside(before, code, nutrient) and not is_outside(after, code, nutrient)
}

// The vial that was at `position` was ruled out, and is still there but no longer ruled out.
spec fn clears_vial(before: Run, after: Run, position: Size, nutrient: Nutrient) -> Bool {
  is_ruled_out(before, position, nutrient) and any now in 0..after.vials.size {
    after.vials[now].id == before.vials[position].id and not is_ruled_out(after, now, nutrient)
  }
}

pub fn cleared(before: Run, after: Run) -> List<Cleared> {
  // Each failure that has gone is listed, under the code that it had.
  claim every sample in before.samples {
    every nutrient: Nutrient {
      if clears_code(before, after, sample.code, nutrient) {
        any it in result {
          it.code == sample.code and it.nutrient == nutrient and it.was is :outside(_)
        }
      }
    }
  }

  claim every position in 0..before.vials.size {
    every nutrient: Nutrient {
      if clears_vial(before, after, position, nutrient) {
        any it in result {
          it.code == before.name_at(position)
            and it.nutrient == nutrient
            and it.was is :ruled_out(vial, _)
            and vial == position + 1
        }
      }
    }
  }

  // Nothing else is, so no reason is asked for without cause.
  claim every it in result {
    match it.was {
      :outside(_) => clears_code(before, after, it.code, it.nutrient)
      :ruled_out(vial, _) =>
        1 <= vial <= before.vials.size and clears_vial(before, after, vial - 1, it.nutrient)
    }
  }

  var found = List<Cleared>()
  for done, sample in before.samples {
    invariant lists_codes(found, before, after, done)

    found.extend(Nutrient.all.filter_map(it => cleared_result(before, after, sample, it)))
  }

  for position in 0..before.vials.size {
    found.extend(Nutrient.all.filter_map(it => cleared_vial(before, after, position, it)))
  }

  found
}

// Each of the first `count` samples is listed if it has lost a failed result, and its code has no
// other.
spec fn lists_codes(found: [Cleared], before: Run, after: Run, count: Size) -> Bool {
  every i, sample in before.samples {
    every nutrient: Nutrient {
      if i < count
          and has_result_outside(before, sample.id, nutrient)
          and not is_outside(after, sample.code, nutrient) {
        any it in found {
          it.code == sample.code and it.nutrient == nutrient and it.was is :outside(_)
        }
      }
    }
  }
}

fn cleared_result(before: Run, after: Run, sample: Sample, nutrient: Nutrient) -> Cleared? {
  claim if result is some(it) {
    it.code == sample.code and it.nutrient == nutrient and it.was is :outside(_)
  }

  claim (result is not none)
    == (has_result_outside(before, sample.id, nutrient)
      and not is_outside(after, sample.code, nutrient))

  amount = try amount_outside(before, sample, nutrient)
  if after.samples.any(
    it => it.code == sample.code and amount_outside(after, it, nutrient) is not none
  ) {
    return none
  }

  Cleared { code: sample.code, nutrient, was: :outside(amount) }
}

fn amount_outside(run: Run, sample: Sample, nutrient: Nutrient) -> Text? {
  claim (result is not none) == has_result_outside(run, sample.id, nutrient)

  :settled(finding) =
    (try results.deciding_attempt(run, sample.id, nutrient)).outcome else return none
  if finding.side == :within { none } else { finding.amount.text() }
}

fn cleared_vial(before: Run, after: Run, position: Size, nutrient: Nutrient) -> Cleared? {
  require position < before.vials.size
  claim (result is not none) == clears_vial(before, after, position, nutrient)
  claim if result is some(it) {
    it.code == before.name_at(position)
      and it.nutrient == nutrient
      and it.was is :ruled_out(vial, _)
      and vial == position + 1
  }

  outcome = try results.assess(before, position, nutrient)
  if outcome is not :ruled_out(_) { return none }
  for now, vial in after.vials {
    if vial.id == before.vials[position].id
        and results.assess(after, now, nutrient) is not some(:ruled_out(_)) {
      why = wording.reason(before, Attempt { position, outcome }, nutrient)
      return Cleared {
        code: before.name_at(position),
        nutrient,
        was: :ruled_out(position + 1, why),
      }
    }
  }

  none
}

// The harm that the record is there to show: a certificate that didn't conform comes to conform, or
// to have no limits, with no sign that anything failed. No two of a run's samples share a code.
pub proof fn no_certificate_turns_unnoticed(before: Run, after: Run, was: Sample, now: Sample) {
  require before.samples.has(was) and was.code == now.code
  require every it in after.samples { it.code != now.code or it.id == now.id }
  claim if certificate.for_sample(before, was) is some(first)
      and certificate.for_sample(after, now) is some(second)
      and first.conclusion() == :does_not_conform
      and second.conclusion() != :does_not_conform {
    any it in cleared(before, after) { it.code == was.code }
  }

  first = certificate.for_sample(before, was) else return
  second = certificate.for_sample(after, now) else return
  if second.conclusion() == :does_not_conform { return }
  prove every nutrient: Nutrient { not has_result_outside(after, now.id, nutrient) }
  prove every nutrient: Nutrient {
    if first.lines.of(nutrient).side != :within { has_result_outside(before, was.id, nutrient) }
  }

  prove every nutrient: Nutrient {
    if first.lines.of(nutrient).side != :within { clears_code(before, after, was.code, nutrient) }
  }
}

pub fn Cleared.text(self) -> Text {
  match @was {
    :outside(amount) => "{@code}'s {@nutrient.name} was {amount} mg, outside its limits."
    :ruled_out(vial, why) => "{@code}'s {@nutrient.name} in vial {vial} was ruled out. {why}"
  }
}
