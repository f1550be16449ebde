import ./editing
import ./example
import ./helpers { control, january, portion, run_of }
import ./limits { Limits }

fn cleared_by(before: Run, change: fn(edit Run)) -> List<Text> {
  var after = copy before
  change(edit after)
  cleared(before, after).map(it => it.text())
}

fn from_example(change: fn(edit Run)) -> List<Text> { cleared_by(example.cereals(), change) }

// Vials count from 1, as they do on the page.
fn remove(edit run: Run, vial: Int) {
  id = run.vials[vial - 1].id
  editing.remove_vial(edit run, id)
}

const by_qc_3: List<Text> = [
  "IC-104's calcium in vial 6 was ruled out. QC-3 failed at 86.2%.",
  "IC-105's calcium in vial 7 was ruled out. QC-3 failed at 86.2%.",
  "IC-106's calcium in vial 9 was ruled out. QC-3 failed at 86.2%.",
]

test "however a failed control is got round, its samples are cleared" {
  expect from_example(run => run.vials[7].readings.calcium = 9.62) == by_qc_3
  expect from_example(run => run.vials[7].readings.calcium = none) == by_qc_3
  expect from_example(run => run.methods.calcium.tolerance = 15) == by_qc_3
  expect from_example(run => run.vials.push(run.vials.remove(7))) == by_qc_3
  expect from_example(run => remove(edit run, 8)) == by_qc_3
}

test "an unread control clears just the samples that it shields" {
  seventh = example.cereals().vials[6].id
  expect from_example(run => _ = editing.add_control(edit run, after: seventh)) == by_qc_3[..2]
}

test "a reading that's brought into range is cleared" {
  expect from_example(run => run.vials[10].readings.calcium = 18.7)
    == ["IC-107's calcium in vial 11 was ruled out. The reading is over the instrument's 25 mg/L."]
}

const sodium: List<Text> = ["IC-103's sodium was 30.004 mg, outside its limits."]

test "a failed result is cleared whether it passes, waits, is ruled out, is renamed or goes" {
  fifth = example.cereals().vials[4].id
  expect from_example(run => run.vials[3].readings.sodium = 2.3) == sodium
  expect from_example(run => run.products[2].limits.sodium = Limits { most: 31 }) == sodium
  expect from_example(run => run.vials[4].readings.sodium = none) == sodium
  expect from_example(run => editing.correct_day(edit run, fifth, january(9))) == sodium
  expect from_example(run => run.samples[2].code = "IC-193") == sodium
  expect from_example(run => remove(edit run, 4)) == sodium
}

test "a failure that passes to another code is cleared, though both codes are still there" {
  expect from_example(run => (run.samples[1].code, run.samples[2].code) = ("IC-103", "IC-102"))
    == sodium
}

test "a failure that stays, for whatever reason, isn't cleared, nor is a ruled-out vial that goes" {
  expect from_example(run => run.vials[3].readings.sodium = 2.5).is_empty()
  expect from_example(run => run.vials[7].readings.calcium = 30).is_empty()
  expect from_example(run => run.samples[3].code = "IC-194").is_empty()
  expect from_example(run => remove(edit run, 6)).is_empty()
}

test "a code is only cleared with the last of its failed results" {
  twice =
    run_of([control(10), portion(1, 6), portion(1, 7), control(10)], iron: Limits { most: 10 })
  expect cleared_by(twice, run => run.vials[1].readings.iron = 2).is_empty()
  expect cleared_by(twice, run => run.vials[3].readings.iron = none)
    == ["S1's iron was 12.0 mg, outside its limits."]
}

test "a vial that a rerun has replaced can still be cleared" {
  rerun = run_of([control(5), portion(1, 2), control(10), portion(1, 3), control(10)])
  expect cleared_by(rerun, run => run.vials[0].readings.iron = 10)
    == ["S1's iron in vial 2 was ruled out. QC failed at 50.0%."]
}
