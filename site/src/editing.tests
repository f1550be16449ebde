import ./certificate
import ./helpers { control, day, portion, run_of }

fn names(tested: Run) -> Text {
  List.filled_by(tested.vials.size, i => tested.name_at(i)).join(" ")
}

test "a new run opens and closes with a control" {
  expect names(lay_out(run_of([]), "R", day(), 5, 2)) == "QC-1 S-1 S-2 QC-2 S-3 S-4 QC-3 S-5 QC-4"
  expect names(lay_out(run_of([]), "R", day(), 2, 2)) == "QC-1 S-1 S-2 QC-2"
}

test "names count on, past any that are taken" {
  expect next_name([], "S-1") == "S-1"
  expect next_name(["IC-009"], "S-1") == "IC-010"
  expect next_name(["ic-100", "IC-099"], "S-1") == "IC-101"
  expect next_name(["Purée"], "S-1") == "Purée-2"
  expect next_name(["99999999999999999999"], "S-1") == "99999999999999999999-2"
}

test "a vial can be added after another" {
  var tested = run_of([control(10), portion(1, 2), control(10)])
  add_sample(edit tested, after: tested.vials[0].id)
  expect names(tested) == "QC S2 S1 QC"
}

test "a sample goes with its last vial" {
  var tested = run_of([portion(1, 2), portion(1, 2)])
  remove_vial(edit tested, tested.vials[0].id)
  expect tested.samples.size == 1
  remove_vial(edit tested, tested.vials[0].id)
  expect tested.samples.is_empty()
}

test "two samples can't share a code" {
  var tested = run_of([portion(1, 2), portion(2, 2)])
  check_codes(tested)
  tested.samples[1].code = "s1"
  expect check_codes(tested) fails :code_taken("s1")
}

test "a product stays while a sample needs it, and so does the last one" {
  var (used, unused) = (run_of([portion(1, 2)]), run_of([]))
  expect remove_product(edit used, 100) fails :product_in_use
  expect remove_product(edit unused, 100) fails :last_product
}

test "reruns are queued once, between new controls" {
  var tested = run_of(List.filled_by(6, i => portion(i + 1, 2)) + [control(10)])
  expect queue_reruns(edit tested) == 6
  expect names(tested) == "S1 S2 S3 S4 S5 S6 QC QC-2 S1 S2 S3 S4 S5 QC-3 S6 QC-4"
  expect queue_reruns(edit tested) == 0
}

type Step = good | bad | sample | over_range

test "once its reruns are read well, every sample has a certificate" (steps: List<Step>) {
  vials = List.filled_by(steps.size, i => match steps[i] {
    :good => control(10)
    :bad => control(8)
    :sample => portion(i, 2)
    :over_range => portion(i, 50)
  })

  var tested = run_of(vials + [control(10)])
  certified = certificate.all(tested)
  queue_reruns(edit tested)
  for edit vial in tested.vials[vials.size + 1..] { vial.readings = nutrients.for_each(_ => 10) }

  in_the_end = certificate.all(tested)
  expect in_the_end.size == tested.samples.size
  expect certified.all(it => in_the_end.has(it))
}

test "new controls have the strengths of the last one, in this run or the next" {
  var tested = run_of([control(10), control(10)])
  strengths = PerNutrient<Strength> { iron: 2, calcium: 3, sodium: 4 }
  set_strengths(edit tested, tested.vials[1].id, strengths)
  next = lay_out(tested, "R", day(), 1, 1)
  add_control(edit tested)
  for vial in [tested.vials[2], next.vials[0], next.vials[2]] {
    expect vial.control()?.strengths == strengths
  }
}
