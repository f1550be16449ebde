// All that the page saves: each run, with the certificates that were signed for it.
import json { Json }
import ./certificate { Certificate }
import ./example
import ./register { Register, Signature }
import ./run { Run }

pub data Worksheet { key id: Int, run: Run, register: Register = Register {} }

// Certificates are numbered across all the runs, and a number is never used twice.
pub data Notebook { sheets: List<Worksheet>, next_id: Int, next_number: Int } where sheets.size > 0
pub Notebook is Json

pub fn first_visit() -> Notebook {
  Notebook { sheets: [Worksheet { id: 1, run: example.cereals() }], next_id: 2, next_number: 1 }
}

pub fn Notebook.position_of(self, id: Int) -> Size? { @sheets.find_where(sheet => sheet.id == id) }

// Returns the new run's id.
pub fn Notebook.add(edit self, take run: Run) -> Int {
  @sheets.push(Worksheet { id: @next_id, run })
  @next_id += 1
  @next_id - 1
}

// The last run stays, since a new one is laid out from it.
pub fn Notebook.remove(edit self, id: Int) {
  if @sheets.size > 1 and @position_of(id) is some(position) { _ = @sheets.remove(position) }
}

// Signs those of the drafts that the run still bears out, and returns how many that was.
pub fn Notebook.sign(edit self, id: Int, drafts: [Certificate], signature: Signature) -> Int {
  position = @position_of(id) else return 0
  run = copy @sheets[position].run
  first_number = @next_number
  for draft in drafts {
    if @sheets[position].register.sign(draft, run, @next_number, signature) { @next_number += 1 }
  }

  @next_number - first_number
}
