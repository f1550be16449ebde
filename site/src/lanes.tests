import ./helpers { control, portion, run_of }

test "a control is drawn higher the more it reads, and on the band's edge at its tolerance" {
  vials = [
    control(10), control(11), control(9.5), control(none), control(2), control(0), control(30),
  ]
  expect lay_out(run_of(vials), :iron).points.map(it => (it.position, it.y))
    == [(0, 50.0), (1, 28.0), (2, 61.0), (4, 90.0), (5, 90.0), (6, 10.0)]
}

test "a shadow runs to the next control, or else to the end of the run" {
  (good, bad, sample) = (control(10), control(8), portion(1, 2))
  shadows = lay_out(run_of([sample, bad, sample, good, sample, bad, sample]), :iron).shadows
  expect shadows.map(it => (it.from, it.to)) == [(0.0, 3.5), (3.5, 7.0)]
}

test "a control that couldn't be measured casts a shadow, and one that's unread doesn't" {
  shadows = lay_out(run_of([control(0), control(none), control(30)]), :iron).shadows
  expect shadows.map(it => it.position) == [0, 2]
}
