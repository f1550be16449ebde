import ./helpers { control, january, portion, run_of }
import ./limits { Limits }
import ./quantities { Reading }
import ./run { Vial }

fn iron_at(vials: [Vial], position: Size) -> Outcome? { assess(run_of(vials), position, :iron) }

fn iron_of(vials: [Vial], limits: Limits = Limits {}) -> Text {
  attempt = deciding_attempt(run_of(vials, limits), 1, :iron) else return "none"
  match attempt.outcome {
    :settled(finding) => "{finding.amount.text()} {finding.side.name} at {attempt.position}"
    :waiting(_) => "waiting at {attempt.position}"
    :ruled_out(_) => "ruled out at {attempt.position}"
  }
}

test "a failed control rules out the samples on both sides of it, for that nutrient alone" {
  (good, bad) = (control(10), control(8))
  vials = [good, portion(1, 2), bad, portion(2, 2), good, portion(3, 2), good]
  expect iron_at(vials, 1) == some(:ruled_out(:bad_controls([2], [])))
  expect iron_at(vials, 3) == some(:ruled_out(:bad_controls([2], [])))
  expect iron_at(vials, 5) is some(:settled(Finding { before: 4, after: 6, .. }))
  expect assess(run_of(vials), 1, :calcium) is some(:settled(_))
  expect iron_at([bad, portion(1, 2), bad], 1) == some(:ruled_out(:bad_controls([0, 2], [])))
}

test "repeating a failed control doesn't save the samples before it" {
  vials = [control(10), portion(1, 2), control(8), control(10), portion(2, 2), control(10)]
  expect iron_at(vials, 1) is some(:ruled_out(_))
  expect iron_at(vials, 4) is some(:settled(_))
}

test "a missing control is never taken for a passed one" {
  expect iron_at([portion(1, 2), control(10)], 0) == some(:ruled_out(:no_control_before))
  expect iron_at([control(10), portion(1, 2)], 1) == some(:waiting(:control_after))
  vials = [control(10), portion(1, 2), control(none), portion(2, 2), control(10)]
  expect iron_at(vials, 1) == some(:waiting(:control_reading(2)))
  expect iron_at(vials, 3) == some(:waiting(:control_reading(2)))
}

test "a control from another day rules a sample out, whether it passed, failed or is unread" {
  iron: Reading? = each(some(10), some(8), none)
  other = Vial { ..control(iron), own_day: january(11) }
  failed: List<Size> = if iron == 8 { [2] } else { [] }
  expect iron_at([control(10), portion(1, 2), other], 1)
    == some(:ruled_out(:bad_controls(failed, [2])))
}

test "only the nearest controls' days matter, and a day of its own may be the run's date" {
  (other, same) =
    (Vial { ..control(10), own_day: january(11) }, Vial { ..control(10), own_day: january(8) })
  expect iron_at([other, same, portion(1, 2), control(10), other], 2) is some(:settled(_))
}

test "a rerun replaces a result that was ruled out" {
  good = control(10)
  expect iron_of([good, portion(1, 30), good]) == "ruled out at 1"
  expect iron_of([good, portion(1, 30), portion(1, none), good]) == "waiting at 2"
  expect iron_of([good, portion(1, 30), portion(1, 25), good]) == "ruled out at 2"
  expect iron_of([good, portion(1, 30), portion(1, 3, dilution: 10), good]) == "60.0 within at 2"
}

test "a good rerun counts, however many were ruled out before it" {
  spoiled = List.filled(each(1..=4), portion(1, 30))
  vials = [control(10)] + spoiled + [portion(1, 3), portion(1, 4), control(10)]
  expect iron_of(vials) == "6.00 within at {spoiled.size + 1}"
}

test "a rerun doesn't replace a valid failure, or one that may yet turn out valid" {
  (good, limits) = (control(10), Limits { most: 5 })
  expect iron_of([good, portion(1, 3), portion(1, 2), good], limits) == "6.00 above at 1"
  expect iron_of([control(none), portion(1, 3), good, portion(1, 2), good], limits)
    == "waiting at 1"
}

test "the first valid failure counts, whatever comes before it" {
  (good, limits) = (control(10), Limits { least: 3, most: 5 })
  expect iron_of([good, portion(1, 2), portion(1, 3), portion(1, 1), good], limits)
    == "6.00 above at 2"
  expect iron_of([good, portion(1, none), portion(1, 0), good], limits) == "< 0.200 below at 2"
}

test "a failure that isn't valid, or isn't yet, doesn't replace a pass" {
  vials = [control(10), portion(1, 2), control(10), portion(1, 3), control(each(some(8), none))]
  expect iron_of(vials, Limits { most: 5 }) == "4.00 within at 1"
}

type Step = good | bad | unread | sample

test "a sample is settled just when a plain walk along the run finds two good controls" (
  steps: List<Step>,
) {
  vials = steps.map(step => match step {
    :good => control(10.5)
    :bad => control(12)
    :unread => control(none)
    :sample => portion(1, 2)
  })

  for position, step in steps {
    if step != :sample { continue }
    earlier = steps[..position].filter(it => it != :sample).last()
    later = steps[position..].filter(it => it != :sample).first()
    expect (iron_at(vials, position) is some(:settled(_))) == (earlier == :good and later == :good)
  }
}
