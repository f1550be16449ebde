// Judges the controls, and finds the two that stand on either side of a sample. Each nutrient is
// judged by itself, so a control that fails for calcium says nothing about iron.
import ./figure { Figure }
import ./limits { Fraction, Limits }
import ./nutrients { Nutrient }
import ./quantities { Reading, Strength, as_reading }
import ./run { Method, Run, Vial }

// A figure is the control's recovery: its reading as a percentage of its known strength.
pub type Check = unread | passed(Figure) | drifted(Figure) | too_low | too_high

pub fn Check.has_failed(self) -> Bool { self is :drifted(_) | :too_low | :too_high }

// The rule for a control, as a method sheet would give it.
pub spec fn is_acceptable(reading: Reading, strength: Strength, method: Method) -> Bool {
  known = as_reading(strength)
  allowed = known.units * method.tolerance.units
  as_reading(method.lowest) <= reading <= as_reading(method.highest)
    and -allowed <= (reading.units - known.units) * 100_000 <= allowed
}

// The figure is the reading as a percentage of the strength, to within one part in 200.
pub spec fn is_recovery(shown: Figure, reading: Reading, strength: Strength) -> Bool {
  exact = reading.units * 100 * 1_000_000_000_000
  -exact <= (shown.trillionths * as_reading(strength).units - exact) * 200 <= exact
}

pub fn recovery_limits(method: Method) -> Limits {
  Limits { least: 100 - method.tolerance, most: 100 + method.tolerance }
}

pub fn check(reading: Reading?, strength: Strength, method: Method) -> Check {
  claim (result == :unread) == (reading is none)
  claim (result is :passed(_))
    == (reading is some(value) and is_acceptable(value, strength, method))

  claim result.has_failed()
    == (reading is some(value) and not is_acceptable(value, strength, method))

  // A recovery that failed is never printed as one that would pass, nor the other way round.
  claim if result is :drifted(shown) { shown.side(recovery_limits(method)) != :within }
  claim if result is :passed(shown) { shown.side(recovery_limits(method)) == :within }
  claim if result is :passed(shown) | :drifted(shown) {
    reading is some(value) and is_recovery(shown, value, strength)
  }

  value = reading else return :unread
  if value < as_reading(method.lowest) { return :too_low }
  if value > as_reading(method.highest) { return :too_high }

  allowed = recovery_limits(method)
  recovery = Fraction { top: i128(value.units) * 100, bottom: as_reading(strength).units }
  shown = figure.nearest(recovery, allowed)
  if recovery.side(allowed) == :within { :passed(shown) } else { :drifted(shown) }
}

// Returns none for a vial that isn't a control.
pub fn check_at(run: Run, position: Size, nutrient: Nutrient) -> Check? {
  vial = run.vials[position]
  :control(control) = vial.contents else return none
  check(vial.readings.of(nutrient), control.strengths.of(nutrient), run.methods.of(nutrient))
}

pub fn before(vials: [Vial], position: Size) -> Size? {
  vials[..position].find_last_where(vial => vial.is_control())
}

pub fn after(vials: [Vial], position: Size) -> Size? {
  claim if result is some(found) { position < found < vials.size and vials[found].is_control() }
  claim every between in position + 1..(result else vials.size) { not vials[between].is_control() }

  for later in position + 1..vials.size {
    if vials[later].is_control() { return later }
  }

  none
}

// The vial at `sample` isn't a control, and no other control stands between it and `control`.
pub spec fn rests_on(vials: [Vial], sample: Int, control: Int) -> Bool {
  0 <= sample < vials.size
    and 0 <= control < vials.size
    and sample != control
    and every step in min(sample, control)..=max(sample, control) {
      step == control or vials[step].contents is not :control(_)
    }
}

// The positions of the samples that rest on the control at `position`, which are all those back to
// the control before it and on to the control after it.
pub fn reach(vials: [Vial], position: Size) -> List<Size> {
  require position < vials.size

  claim every other in 0..vials.size { result.has(other) == rests_on(vials, other, position) }

  first = before(vials, position).map(it => it + 1) else 0
  end = after(vials, position) else vials.size
  var reached = List<Size>()
  for other in first..end {
    invariant every it in 0..vials.size {
      reached.has(it) == (first <= it < other and it != position)
    }

    if other != position { reached.push(other) }
  }

  reached
}

// The vial at `position` is a control that passed for this nutrient.
pub spec fn has_passed(run: Run, position: Int, nutrient: Nutrient) -> Bool {
  0 <= position < run.vials.size
    and run.vials[position].contents is :control(control)
    and run.vials[position].readings.of(nutrient) is some(reading)
    and is_acceptable(reading, control.strengths.of(nutrient), run.methods.of(nutrient))
}

// The vial at `position` is a control that was read for this nutrient, and failed.
pub spec fn has_failed(run: Run, position: Int, nutrient: Nutrient) -> Bool {
  0 <= position < run.vials.size
    and run.vials[position].contents is :control(control)
    and run.vials[position].readings.of(nutrient) is some(reading)
    and not is_acceptable(reading, control.strengths.of(nutrient), run.methods.of(nutrient))
}

// `first` and `last` are the nearest controls on either side of `position`, and both passed on its
// day.
pub spec fn is_bracketed(
  run: Run,
  first: Int,
  position: Int,
  last: Int,
  nutrient: Nutrient,
) -> Bool {
  first < position < last
    and has_passed(run, first, nutrient)
    and has_passed(run, last, nutrient)
    and run.day_at(first) == run.day_at(position) == run.day_at(last)
    and every between in first + 1..last { run.vials[between].contents is not :control(_) }
}
