import ./helpers { control, january, portion, run_of }

test "only a sample with all three results gets a certificate" {
  good = control(10)
  tested = run_of([good, portion(1, 2), portion(2, none), good, portion(3, 2), control(8)])
  expect all(tested).map(it => it.sample_code) == ["S1"]
  expect all(run_of([])).is_empty()
}

test "a line gives its amount and the recoveries of its own two controls" {
  vials = [control(8), portion(1, 2), control(9.5), portion(1, 2.25), control(10.4)]
  iron = all(run_of(vials))[0].lines.iron
  expect iron.amount.text() == "4.50"
  expect (iron.before.recovery.text(), iron.after.recovery.text()) == ("95.0", "104")
}

test "a sample conforms only if it has limits, and meets them" {
  vials = [control(10), portion(1, 2), control(10)]
  expect all(run_of(vials, Limits { least: 4 }))[0].conclusion() == :conforms
  expect all(run_of(vials, Limits { least: 4.001 }))[0].conclusion() == :does_not_conform
  expect all(run_of(vials))[0].conclusion() == :no_limits
}

test "the days are those of the three results, each once, earliest first" {
  (iron, calcium, sodium) = (each(9..=11), each(9..=11), each(9..=11))
  var tested = run_of(Nutrient.all.flat_map(_ => [control(10), portion(1, 2), control(10)]))
  for position, edit vial in tested.vials {
    vial.own_day = january([iron, calcium, sodium][position / 3])
    if edit vial.contents is :portion(it) {
      it.wants = nutrients.for_each(nutrient => Int(nutrient) == position / 3)
    }
  }

  expect all(tested)[0].days.map(it => Int(it.day))
    == [9, 10, 11].filter(it => [iron, calcium, sodium].has(it))
}
