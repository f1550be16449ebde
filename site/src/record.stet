// A run's record of corrections, which only grows.
import fields
import time
import unicode
import ./changes { Change }
import ./failures { Cleared }
import ./run { Run }

pub table Kind | label: Str {
  direct       | "Edit"
  undo         | "Undo"
  redo         | "Redo"
}

// How and when the run was changed. `dragged` is the id of the vial that was moved, if one was.
pub data Step { kind: Kind, at: Moment, dragged: Int? = none }

pub type Filled = Text where not unicode.trim(it).is_empty(), "can't be blank"

// `name` is that of whoever gave it.
pub data Reason { text: Filled, name: Filled, date: time.Date }

// `voided` has the numbers of the signed certificates that it made void.
pub data Correction {
  key number: Int,
  at: Moment,
  kind: Kind,
  changes: List<Change>,
  voided: List<Int>,
  cleared: List<Cleared>,
  reason: Reason? = none,
}

pub Correction is fields.Fields

pub fn Correction.clears_failure(self) -> Bool { not @cleared.is_empty() }

pub fn Correction.needs_reason(self) -> Bool { @clears_failure() and @reason is none }

// The oldest is first.
pub data Record { corrections: List<Correction> = [] }

// Each correction is still in its place, and is as it was but for a reason where it had none.
pub spec fn grew(was: Record, now: Record) -> Bool {
  was.corrections.size <= now.corrections.size and every i, it in was.corrections {
    now.corrections[i] == it
      or (it.reason is none and Correction { ..now.corrections[i], reason: none } == it)
  }
}

// Adds the correction for a step, and returns it. Routine work is left out, and gets none, unless
// the step clears a failure.
pub fn Record.note(edit self, before: Run, after: Run, step: Step, voided: [Int]) -> Correction? {
  claim if result is some(it) {
    @corrections == old @corrections + [it]
      and it.number == @corrections.size
      and it.cleared == failures.cleared(before, after)
  } else {
    identical(self, old self) and failures.cleared(before, after).is_empty()
  }

  cleared = failures.cleared(before, after)
  listed = changes.between(before, after, step.dragged)
    .filter(found => not found.is_routine or not cleared.is_empty())
    .map(found => found.change)
  if listed.is_empty() and cleared.is_empty() { return none }

  number = @corrections.size + 1
  correction = Correction { number, at: step.at, kind: step.kind, changes: listed, voided, cleared }
  @corrections.push(correction)
  correction
}

// Returns false, and does nothing, if there's no such correction or it has a reason already.
pub fn Record.give_reason(edit self, number: Int, reason: Reason) -> Bool {
  claim result
    == (1 <= number <= old @corrections.size and (old @corrections)[number - 1].reason is none)
  claim @corrections.size == old @corrections.size
  claim every i, was in old @corrections {
    @corrections[i] == if result and i + 1 == number { Correction { ..was, reason } } else { was }
  }

  if not 1 <= number <= @corrections.size or @corrections[number - 1].reason is not none {
    return false
  }

  @corrections[number - 1].reason = reason
  true
}

// Whether someone who has been shown these corrections may sign.
pub fn Record.allows_signing(self, shown: [Correction]) -> Bool {
  claim result == every it in @corrections {
    it.cleared.is_empty() or (it.reason is not none and shown.has(it))
  }

  @corrections.all(it => not it.clears_failure() or (it.reason is not none and shown.has(it)))
}
