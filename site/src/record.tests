import ./editing
import ./example
import ./helpers { by_hand }
import ./quantities

// The sizes of the changes and the cleared failures in the step's correction, if it gets one.
fn noted(before: Run, change: fn(edit Run)) -> (Size, Size)? {
  var after = copy before, record = Record {}
  change(edit after)
  correction = record.note(before, after, by_hand(), [])
  expect record.corrections.first() == correction
  correction.map(it => (it.changes.size, it.cleared.size))
}

test "routine work is left out, unless it clears a failure" {
  cereals = example.cereals()
  expect noted(cereals, run => _ = editing.add_control(edit run)) is none
  expect noted(cereals, run => _ = editing.add_control(edit run, after: cereals.vials[6].id))
    == some((1, 2))
}

test "a step that fills a blank and changes a reading lists the blank only if it clears a failure" {
  var blank = example.cereals()
  blank.vials[3].readings.iron = none
  for (sodium, expected) in [(quantities.Reading(2.5), (1, 0)), (2.3, (2, 1))] {
    expect noted(
      blank,
      run => (run.vials[3].readings.iron, run.vials[3].readings.sodium) = (0.437, sodium),
    ) == some(expected)
  }
}
