// Turns one reading into an amount per serving, and compares that with the customer's limits.
import ./figure { Figure }
import ./limits { Fraction, Limits, Side }
import ./quantities { Dilution, Measurable, Reading, Serving, Volume, Weight, as_reading }
import ./run { Method, Portion }

must only panic explicitly

pub data Preparation { weight: Weight, volume: Volume, dilution: Dilution, serving: Serving }

// Returns none until the weight, the volume and the dilution have all been entered.
pub fn preparation_of(portion: Portion, serving: Serving) -> Preparation? {
  claim (result is none)
    == (portion.weight is none or portion.volume is none or portion.dilution is none)
  claim if result is some(it) {
    portion.weight == it.weight
      and portion.volume == it.volume
      and portion.dilution == it.dilution
      and serving == it.serving
  }

  Preparation {
    weight: try portion.weight,
    volume: try portion.volume,
    dilution: try portion.dilution,
    serving,
  }
}

// The mg in a serving, if the diluted solution has this strength.
pub fn per_serving(strength: Measurable, preparation: Preparation) -> Fraction {
  // mg per serving × g weighed = mg/L × litres × dilution × g per serving. Each side is multiplied
  // by the other's scales, to leave whole numbers.
  claim result.top * preparation.weight.units * (1_000_000 * 10_000 * 100 * 10)
    == result.bottom * 10_000 * strength.units * preparation.volume.units
      * preparation.dilution.units * preparation.serving.units

  in_flask = i128(strength.units) * preparation.volume.units * preparation.dilution.units
  Fraction {
    top: in_flask * preparation.serving.units,
    bottom: i128(preparation.weight.units) * 1_000_000_000,
  }
}

pub type Amount = measured(Figure) | less_than(Figure)

pub fn Amount.figure(self) -> Figure {
  match self {
    :measured(shown) | :less_than(shown) => shown
  }
}

pub fn Amount.text(self) -> Text {
  claim match self {
    :measured(shown) => result == shown.text()
    :less_than(shown) => result == "< " + shown.text()
  }

  match self {
    :measured(shown) => shown.text()
    :less_than(shown) => "< {shown.text()}"
  }
}

// `too_dilute` is a "less than" whose bound is too high to say whether the limits are met.
pub type Measurement = judged(Amount, Side) | too_dilute(Figure) | over_range | far_negative

// Noise can take a solution that has next to nothing in it under zero, but no further than the
// lowest measurable reading is above it.
pub fn is_far_negative(reading: Reading, method: Method) -> Bool {
  reading.units < -as_reading(method.lowest).units
}

// Someone who has only the printed amount and the limits would reach this verdict.
pub spec fn reads_as_judged(amount: Amount, side: Side, limits: Limits) -> Bool {
  match (amount, side) {
    (:measured(shown), _) => shown.side(limits) == side
    (:less_than(shown), :within) => limits.least is none and shown.side(limits) == :within
    (:less_than(shown), :below) => limits.least is some(least) and not shown.is_over(least)
    (:less_than(_), :above) => false
  }
}

// "Less than `shown`" is true of all that's under the exact bound, and gives away at most 1%.
spec fn is_bound_for(shown: Figure, bound: Fraction) -> Bool {
  figure.is_at_least(shown, bound) and figure.is_close(shown, bound, 100)
}

// What may be reported for a reading, and with what verdict.
pub spec fn is_faithful(
  amount: Amount,
  side: Side,
  reading: Reading,
  preparation: Preparation,
  method: Method,
  limits: Limits,
) -> Bool {
  reads_as_judged(amount, side, limits) and match amount {
    :measured(shown) => {
      as_reading(method.lowest) <= reading <= as_reading(method.highest)
        and Measurable.of(reading) is some(strength)
        and side == per_serving(strength, preparation).side(limits)
        and figure.is_close(shown, per_serving(strength, preparation), 200)
    }
    :less_than(shown) => {
      bound = per_serving(as_reading(method.lowest), preparation)
      reading < as_reading(method.lowest)
        and not is_far_negative(reading, method)
        and side == bound.side_of_anything_less(limits)
        and is_bound_for(shown, bound)
    }
  }
}

pub fn measure(
  reading: Reading,
  preparation: Preparation,
  method: Method,
  limits: Limits,
) -> Measurement {
  claim if result is :judged(amount, side) {
    is_faithful(amount, side, reading, preparation, method, limits)
  }

  claim if result is :judged(amount, _) { amount.figure().trillionths > 0 }
  claim (result == :over_range) == (reading > as_reading(method.highest))
  claim (result == :far_negative) == (reading.units + as_reading(method.lowest).units < 0)
  claim if as_reading(method.lowest) <= reading <= as_reading(method.highest) {
    result is :judged(:measured(_), _)
  }

  // Every other low reading, zero and negative ones too, is a "less than". It's only left without a
  // verdict if a limit lies under its bound, where the true amount could be on either side.
  spec least_measurable = per_serving(as_reading(method.lowest), preparation)
  claim if reading < as_reading(method.lowest) and result != :far_negative {
    if least_measurable.is_over_any(limits) {
      result is :too_dilute(shown) and is_bound_for(shown, least_measurable)
    } else {
      result is :judged(:less_than(_), _)
    }
  }

  if reading > as_reading(method.highest) { return :over_range }
  if is_far_negative(reading, method) { return :far_negative }
  if reading >= as_reading(method.lowest) {
    exact = per_serving(reading, preparation)
    return :judged(:measured(figure.nearest(exact, limits)), exact.side(limits))
  }

  bound = per_serving(as_reading(method.lowest), preparation)
  shown = figure.upward(bound, limits)
  side = bound.side_of_anything_less(limits) else return :too_dilute(shown)
  :judged(:less_than(shown), side)
}
