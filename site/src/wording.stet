// How verdicts and their reasons are put into words, so that every screen says the same.
import ./controls { Check }
import ./limits { Limits, Side }
import ./measurement { Preparation, is_far_negative }
import ./nutrients { Nutrient }
import ./quantities { Reading, as_reading, plain }
import ./results { Attempt, Fault, Gap }
import ./run { Method, Run }

pub fn range(allowed: Limits) -> Text {
  match (allowed.least, allowed.most) {
    (some(least), some(most)) => "{plain(least)} to {plain(most)}"
    (some(least), none) => "at least {plain(least)}"
    (none, some(most)) => "at most {plain(most)}"
    (none, none) => "no limit"
  }
}

pub fn verdict(side: Side, allowed: Limits) -> Text {
  match side {
    :below => "Below minimum"
    :above => "Above maximum"
    :within => if allowed.are_set() { "Within limits" } else { "No limit set" }
  }
}

pub fn recovery(check: Check) -> Text {
  match check {
    :passed(shown) | :drifted(shown) => "{shown.text()}%"
    :too_low => "Too low"
    :too_high => "Over range"
    :unread => "Not read"
  }
}

// Joins names as in "A, B and C".
pub fn listed(names: [Text]) -> Text {
  last = names.last() else return ""
  if names.size == 1 { last } else { "{names[..names.size - 1].join(", ")} and {last}" }
}

// The sum behind an amount. For a "less than", it starts from the lowest measurable reading.
pub fn working(reading: Reading, it: Preparation, method: Method) -> Text {
  start = if reading < as_reading(method.lowest) and not is_far_negative(reading, method) {
    "< {plain(method.lowest)}"
  } else {
    plain(reading)
  }

  litres = plain(quantities.Litres.units(it.volume.units))
  "{start} mg/L × {litres} L × {plain(it.dilution)} ÷ {it.weight} g × {plain(it.serving)} g"
}

// Why a result can't be reported, or else what it rests on.
pub fn reason(run: Run, deciding: Attempt?, nutrient: Nutrient) -> Text {
  attempt = deciding else return "No vial holds it."
  match attempt.outcome {
    :settled(finding) => "{run.name_at(finding.before)} and {run.name_at(finding.after)} passed."
    :waiting(gap) => missing(run, gap, attempt.position)
    :ruled_out(fault) => wrong(run, fault, nutrient)
  }
}

fn missing(run: Run, gap: Gap, position: Size) -> Text {
  match gap {
    :reading => "Vial {position + 1} has no reading yet."
    :preparation => "Vial {position + 1} needs its weight, volume and dilution."
    :control_after => "No control comes after vial {position + 1} yet."
    :control_reading(control) => "{run.name_at(control)} has no reading yet."
  }
}

fn wrong(run: Run, fault: Fault, nutrient: Nutrient) -> Text {
  match fault {
    :bad_controls(failed, from_other_days) => {
      faults = failed.map(it => failure(run, it, nutrient))
        + from_other_days.map(it => "{run.name_at(it)} is from another day")
      "{listed(faults)}."
    }
    :no_control_before => "No control was read before it."
    :over_range =>
      "The reading is over the instrument's {plain(run.methods.of(nutrient).highest)} mg/L."
    :far_negative => "The reading is below -{plain(run.methods.of(nutrient).lowest)} mg/L, which no sound measurement gives."
    :too_dilute(bound) => "Less than {bound.text()} mg could be on either side of a limit."
  }
}

fn failure(run: Run, position: Size, nutrient: Nutrient) -> Text {
  name = run.name_at(position)
  match controls.check_at(run, position, nutrient) {
    some(:drifted(shown)) => "{name} failed at {shown.text()}%"
    some(:too_low) => "{name} was too low to measure"
    else => "{name} was over range"
  }
}

expect listed([]) == ""
expect listed(["A"]) == "A"
expect listed(["A", "B", "C"]) == "A, B and C"
