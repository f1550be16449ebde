import ./helpers { method }

// Each mg/L is 2 mg per serving before dilution.
fn describe(reading: Reading, dilution: Dilution = 1, limits: Limits = Limits {}) -> Text {
  preparation = Preparation { weight: 0.5, volume: 50, dilution, serving: 20 }
  match measure(reading, preparation, method, limits) {
    :judged(amount, side) => "{amount.text()} {side.name}"
    :too_dilute(bound) => "too dilute at {bound.text()}"
    :over_range => "over range"
    :far_negative => "far negative"
  }
}

test "a reading is carried through the volume, the dilution, the weight and the serving" {
  // 3.217 × 0.025 × 12.5 ÷ 0.4873 × 15.5 = 31.9769…
  preparation = Preparation { weight: 0.4873, volume: 25, dilution: 12.5, serving: 15.5 }
  measured = measure(3.217, preparation, method, Limits { most: 31.976 })
  expect measured is :judged(amount, :above) and amount.text() == "32.0"
  expect measure(3.217, preparation, method, Limits { most: 31.977 }) is :judged(_, :within)
}

test "both ends of the instrument's range can be measured" {
  expect describe(0.1) == "0.200 within"
  expect describe(20) == "40.0 within"
  expect describe(20.0001) == "over range"
  expect describe(20.000001) == "over range"
  expect describe(0.099999) == "< 0.200 within"
}

test "a low reading is less than a bound that grows with the dilution" {
  for reading in [Reading(0), 0.0999, -0.1] {
    expect describe(reading) == "< 0.200 within"
    expect describe(reading, dilution: 25) == "< 5.00 within"
  }
}

test "one that's further below zero than the range begins above it is no measurement" {
  expect describe(each(-0.100001, -3, -100_000), each(1, 25)) == "far negative"
}

test "a less-than only gets a verdict that's certain" {
  expect describe(0, 25, Limits { most: 5 }) == "< 5.00 within"
  expect describe(0, 25, Limits { most: 4.999 }) == "too dilute at 5.00"
  expect describe(0, 25, Limits { least: 5, most: 9 }) == "< 5.00 below"
  expect describe(0, 25, Limits { least: 4.999, most: 9 }) == "too dilute at 5.00"
}

test "an amount agrees with floating point" (reading: Measurable, preparation: Preparation) {
  litres = F64(preparation.volume) / 1000.0
  per_gram = F64(reading) * litres * F64(preparation.dilution) / F64(preparation.weight)
  expected = per_gram * F64(preparation.serving)
  shown = figure.nearest(per_serving(reading, preparation), Limits {}).text()
  expect shown.to_float() is some(actual) and (actual - expected).abs() <= expected * 0.005
}

test "the largest and the smallest entries can be worked out" {
  largest = Preparation { weight: 0.001, volume: 10_000, dilution: 10_000, serving: 1000 }
  smallest = Preparation { weight: 100, volume: 1, dilution: 1, serving: 1 }
  expect figure.upward(per_serving(100_000, largest), Limits {}).text() == "10000000000000000"
  expect figure.nearest(per_serving(99_999.999999, largest), Limits {}).text() == "9999999999900000"
  expect figure.nearest(per_serving(0.0001, smallest), Limits {}).text() == "0.00000000100"
}
