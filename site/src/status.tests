import ./editing
import ./helpers { control, portion, run_of }
import ./limits { Limits }

type Code = s1 | s2
type Step = good | bad | unread | passing(Code) | failing(Code) | over_range(Code)
type Steps = List<Step> where it.size <= 8

fn run_from(steps: [Step]) -> Run {
  vials = steps.map(step => match step {
    :good => control(10)
    :bad => control(8)
    :unread => control(none)
    :passing(code) => portion(Int(code), 2)
    :failing(code) => portion(Int(code), 3)
    :over_range(code) => portion(Int(code), 30)
  })

  run_of(vials, Limits { most: 5 })
}

// The vials that the bench sheet marks in red.
fn failures(tested: Run) -> List<Int> {
  positions = List.filled_by(tested.vials.size, position => position)
  positions
    .filter(position => at(tested, position, :iron) is some(:failed | :outside))
    .map(position => tested.vials[position].id)
}

test "a removal that isn't asked about leaves every failure standing" (middle: Steps) {
  before = run_from([Step.good] + middle + [Step.good])
  for vial in before.vials {
    if bears_failure(before, vial.id) { continue }
    var after = copy before
    editing.remove_vial(edit after, vial.id)
    expect failures(before).all(id => failures(after).has(id))
  }
}
