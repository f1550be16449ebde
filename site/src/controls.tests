import ./helpers { control, method, portion, run_of }

fn describe(reading: Reading?) -> Text {
  match check(reading, 10, method) {
    :passed(recovery) => "passed {recovery.text()}"
    :drifted(recovery) => "drifted {recovery.text()}"
    :unread => "unread"
    :too_low => "too low"
    :too_high => "too high"
  }
}

test "a control passes up to its tolerance, and no further" {
  expect describe(9) == "passed 90.0"
  expect describe(11) == "passed 110"
  expect describe(8.9999) == "drifted 89.999"
  expect describe(11.0001) == "drifted 110.001"
  expect describe(8.999999) == "drifted 89.99999"
  expect describe(11.000001) == "drifted 110.00001"
}

test "a control that the instrument couldn't measure has no recovery" {
  expect describe(none) == "unread"
  expect describe(0) == "too low"
  expect describe(-0.2) == "too low"
  expect describe(20.0001) == "too high"
  expect check(20.5, 20, method) == :too_high
}

test "each nutrient is checked by itself" {
  checked = run_of([control(5), portion(1, 2)])
  expect check_at(checked, 0, :iron) is some(:drifted(_))
  expect check_at(checked, 0, :calcium) is some(:passed(_))
  expect check_at(checked, 1, :iron) is none
}

test "a control reaches the samples on both sides, as far as the next control" {
  (c, s) = (control(10), portion(1, 2))
  vials = [s, c, s, s, c, s, c, c, s]
  expect reach(vials, 1) == [0, 2, 3]
  expect reach(vials, 4) == [2, 3, 5]
  expect reach(vials, 6) == [5]
  expect reach(vials, 7) == [8]
  expect reach([c], 0).is_empty()
}
