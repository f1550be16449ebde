import ./editing
import ./helpers { control, portion, run_of }
import ./limits { Limits }
import ./run { Vial }

type Code = s1 | s2
type Step = good | bad | unread | passing(Code) | failing(Code) | over_range(Code)
type Steps = List<Step> where it.size <= 8

fn run_from(steps: [Step]) -> Run {
  vials = steps.map(step => match step {
    :good => control(10)
    :bad => control(8)
    :unread => control(none)
    :passing(code) => portion(Int(code), 2)
    :failing(code) => portion(Int(code), 3)
    :over_range(code) => portion(Int(code), 30)
  })

  run_of(vials, Limits { most: 5 })
}

// The vials that the bench sheet marks in red.
fn failures(tested: Run) -> List<Vial> {
  positions = List.filled_by(tested.vials.size, position => position)
  positions
    .filter(position => at(tested, position, :iron) is some(:failed | :outside))
    .map(position => tested.vials[position])
}

// Of two valid failures of one sample, the earlier is the one that's marked. Ids rise along the
// run.
fn stands_for(marked: Vial, failure: Vial) -> Bool {
  sample_id = failure.portion()?.sample_id else return marked.id == failure.id
  marked.portion()?.sample_id == sample_id and marked.id <= failure.id
}

test "a removal that isn't asked about leaves every failure standing" (middle: Steps) {
  before = run_from([Step.good] + middle + [Step.good])
  for vial in before.vials {
    if bears_failure(before, vial.id) { continue }
    var after = copy before
    editing.remove_vial(edit after, vial.id)
    expect failures(before).all(it => failures(after).any(marked => stands_for(marked, it)))
  }
}

test "removing an unread control can bring out an earlier failure, which then counts" {
  var tested = run_from([Step.good, :unread, :failing(:s1), :good, :failing(:s1), :good])
  expect failures(tested).map(it => it.id) == [204]
  editing.remove_vial(edit tested, 201)
  expect failures(tested).map(it => it.id) == [202]
}
