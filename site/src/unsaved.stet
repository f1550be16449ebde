// What a tab has done that couldn't be saved. If another tab saves meanwhile, it's all done again
// on that tab's notebook, by the same methods and so under the same rules.
import ./notebook { Notebook, Worksheet }
import ./record { Correction, Reason, Step }
import ./run { Run }

// A deletion isn't among these, since nobody was asked about what another tab has put in that run.
pub type Work =
  | started(run: Run)
  | edited(seen: Run, run: Run, step: Step)
  | explained(correction: Correction, reason: Reason)

// A piece of work that's waiting to be saved.
pub data Pending { run_id: Int, work: Work }

// `ids` has the id that each started run has now, since another tab may have taken the one it had.
pub data Redone { book: Notebook, ids: Map<Int, Int> = Map() }

pub fn Redone.id_now(self, id: Int) -> Int { @ids.get(id) else id }

// The worksheet still has its certificates and its record. Its entries are as they were, unless an
// edit was made on just those.
spec fn is_kept(was: Worksheet, now: Worksheet, pending: [Pending]) -> Bool {
  now.id == was.id
    and now.register == was.register
    and record.grew(was.record, now.record)
    and (now.run == was.run
      or any it in pending { it.work is :edited(seen, _, _) and seen == was.run })
}

// Returns none if any of the work no longer fits.
pub fn redo(pending: [Pending], theirs: Notebook) -> Redone? {
  // Nothing of the other tab's is lost.
  claim if result is some(it) {
    every i, was in theirs.sheets {
      i < it.book.sheets.size and is_kept(was, it.book.sheets[i], pending)
    }
  }

  var book = theirs, ids = Map<Int, Int>()
  for piece in pending {
    id = ids.get(piece.run_id) else piece.run_id
    match piece.work {
      :started(run) => ids[piece.run_id] = book.add(run)
      :edited(seen, run, step) => _ = try book.set_run(id, seen, run, step)
      :explained(seen, reason) => if not explain(edit book, id, seen, reason) { return none }
    }
  }

  Redone { book, ids }
}

// Gives a correction its reason, and returns false if it has gone or has one. It's later in the
// record than it was if it has been done again after some of another tab's.
pub fn explain(edit book: Notebook, id: Int, seen: Correction, reason: Reason) -> Bool {
  position = book.position_of(id) else return false
  number = book.sheets[position].record.corrections.first_where(
    it => it.number >= seen.number and it.at == seen.at and it.changes == seen.changes
  )?.number else return false
  book.give_reason(id, number, reason)
}
