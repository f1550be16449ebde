// All that the page saves: each run, with its corrections and the certificates that were signed for
// it.
import json { Json }
import ./certificate { Certificate }
import ./example
import ./failures
import ./record { Correction, Reason, Record, Step }
import ./register { Register, Signature, Signed }
import ./run { Run }

pub data Worksheet {
  key id: Int,
  run: Run,
  register: Register = Register {},
  record: Record = Record {},
}

// It has a new version so that an earlier page, left open in another tab, can't read it. That page
// would otherwise go on editing and signing the run, and would drop the record at each save.
pub Worksheet is Json {
  version = 2
  fn upgrade(take old: WorksheetV1) -> Worksheet {
    Worksheet { id: old.id, run: old.run, register: old.register }
  }
}

data WorksheetV1 { key id: Int, run: Run, register: Register = Register {} }
pub WorksheetV1 is Json

// Certificates are numbered across all the runs, and a number is never used twice. Other files
// can't write the fields, so only the methods here have to keep to that. These claims aren't on the
// value itself, since they'd then be tested, for each pair of certificates, whenever it's read.
pub type Notebook {
  pub readonly sheets: List<Worksheet>,
  next_id: Int,
  pub readonly next_number: Int,
} where sheets.size > 0
  claim every method {
    if is_numbered_once(old self) { is_numbered_once(self) }
  }

  // A certificate that has been replaced is named by its replacement. One that's named isn't the
  // latest, so it's never in force again.
  claim every method {
    if is_numbered_once(old self) and names_the_replaced(old self) { names_the_replaced(self) }
  }

  // A number stays used up after its run has been deleted.
  claim every method { @next_number >= old @next_number }
  claim every method {
    every sheet in @sheets {
      every it in sheet.register.signed {
        it.number >= old @next_number or holds(old self, sheet.id, it)
      }
    }
  }

  // No certificate is added that gives a day after that of its signature.
  claim every method {
    every sheet in @sheets {
      every it in sheet.register.signed {
        holds(old self, sheet.id, it)
          or every day in it.certificate.days { day <= it.signature.date }
      }
    }
  }

  // A signed certificate is never changed, and only goes with its run.
  claim every method except [remove] {
    every sheet in old @sheets {
      every it in sheet.register.signed { holds(self, sheet.id, it) }
    }
  }

  // The record only grows, and only goes with its run.
  claim every method except [remove] {
    every i, was in old @sheets {
      i < @sheets.size and @sheets[i].id == was.id and record.grew(was.record, @sheets[i].record)
    }
  }

  // No failure is cleared without a correction that says so.
  claim every method except [remove] {
    every i, was in old @sheets {
      i < @sheets.size and records_what_is_cleared(was, @sheets[i])
    }
  }

  // No certificate is signed while a correction in its run that cleared a failure has no reason.
  claim every method except [remove] {
    every i, was in old @sheets {
      i < @sheets.size
        and if @sheets[i].register != was.register {
          every it in @sheets[i].record.corrections {
            it.cleared.is_empty() or it.reason is not none
          }
        }
    }
  }

pub Notebook is Json { is_saved = true }

spec fn holds(book: Notebook, id: Int, signed: Signed) -> Bool {
  any sheet in book.sheets { sheet.id == id and sheet.register.signed.has(signed) }
}

spec fn records_what_is_cleared(was: Worksheet, now: Worksheet) -> Bool {
  next = was.record.corrections.size
  identical(now.run, was.run)
    or failures.cleared(was.run, now.run).is_empty()
    or (next < now.record.corrections.size
      and now.record.corrections[next].cleared == failures.cleared(was.run, now.run))
}

// Each certificate has a number of its own, from those that have been used up.
spec fn is_numbered_once(book: Notebook) -> Bool {
  every i, sheet in book.sheets {
    every a, one in sheet.register.signed {
      one.number < book.next_number and every j, other_sheet in book.sheets {
        every b, other in other_sheet.register.signed {
          one.number != other.number or (i, a) == (j, b)
        }
      }
    }
  }
}

spec fn names_the_replaced(book: Notebook) -> Bool {
  every sheet in book.sheets { register.names_the_replaced(sheet.register.signed) }
}

pub fn first_visit() -> Notebook {
  claim is_numbered_once(result) and names_the_replaced(result)

  Notebook { sheets: [Worksheet { id: 1, run: example.cereals() }], next_id: 2, next_number: 1 }
}

pub fn Notebook.position_of(self, id: Int) -> Size? { @sheets.find_where(sheet => sheet.id == id) }

// Returns the new run's id.
pub fn Notebook.add(edit self, take run: Run) -> Int {
  claim @sheets == old @sheets + [Worksheet { id: result, run: old run }]

  @sheets.push(Worksheet { id: @next_id, run })
  @next_id += 1
  @next_id - 1
}

// What a step did. Routine work has no correction, though it can still make a certificate void.
pub data Effects { voided: List<Int>, correction: Correction? }

// Changes a run from `seen`, which is what the analyst had before her, and records the correction.
// Returns none, and does nothing, if another tab has changed or deleted it.
pub fn Notebook.set_run(
  edit self,
  id: Int,
  seen: Run,
  take run: Run,
  step: Step,
) -> ignorable Effects? {
  // Nothing that she hasn't seen is written over.
  claim every sheet in old @sheets { (sheet.id, sheet.run) == (id, seen) or @sheets.has(sheet) }
  claim if old @position_of(id) is some(at) and (old @sheets)[at].run == seen {
    result is not none
      and @sheets[at].run == Run { ..old run, next_id: max(old run.next_id, seen.next_id) }
  } else {
    result is none
  }

  position = @position_of(id) else return none
  if @sheets[position].run != seen { return none }

  // An id stays used up after Undo, so that no new sample is taken for one that was signed for.
  run.next_id = max(run.next_id, seen.next_id)
  voided = @sheets[position].register.voided_by(seen, run)
  correction = @sheets[position].record.note(seen, run, step, voided)
  @sheets[position].run = run
  Effects { voided, correction }
}

// Returns false if another tab has given the correction a reason, or has deleted its run.
pub fn Notebook.give_reason(edit self, id: Int, number: Int, reason: Reason) -> Bool {
  position = @position_of(id) else return false
  @sheets[position].record.give_reason(number, reason)
}

// The last run stays, since a new one is laid out from it.
pub fn Notebook.remove(edit self, id: Int) {
  claim every sheet in old @sheets { sheet.id == id or @sheets.has(sheet) }
  claim every sheet in @sheets { (old @sheets).has(sheet) }

  if @sheets.size > 1 and @position_of(id) is some(position) { _ = @sheets.remove(position) }
}

// Uses up the numbers under this one, which a notebook that has been lost may have issued.
pub fn Notebook.skip_to(edit self, number: Int) {
  claim @next_number >= number

  @next_number = max(@next_number, number)
}

// Signs those of the drafts that the run still bears out, and returns how many that was. Returns
// none, and signs nothing, if a correction that cleared a failure has no reason, or isn't among
// those that the signer was `shown`.
pub fn Notebook.sign(
  edit self,
  id: Int,
  drafts: [Certificate],
  shown: [Correction],
  signature: Signature,
) -> Int? {
  claim every i, was in old @sheets {
    i < @sheets.size
      and if @sheets[i].register != was.register {
        every it in was.record.corrections { it.cleared.is_empty() or shown.has(it) }
      }
  }

  // Nothing else in the record holds up signing.
  claim (result is none)
    == (old @position_of(id) is some(at) and not (old @sheets)[at].record.allows_signing(shown))

  position = @position_of(id) else return 0
  if not @sheets[position].record.allows_signing(shown) { return none }
  run = copy @sheets[position].run
  first_number = @next_number
  for draft in drafts {
    if @sheets[position].register.sign(draft, run, @next_number, signature) { @next_number += 1 }
  }

  @next_number - first_number
}
