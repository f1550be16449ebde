// All that the page saves: each run, with the certificates that were signed for it.
import json { Json }
import ./example
import ./register { Register }
import ./run { Run }

pub data Worksheet { key id: Int, run: Run, register: Register = Register {} }

// Certificates are numbered across all the runs, and a number is never used twice.
pub data Notebook { sheets: List<Worksheet>, next_id: Int, next_number: Int } where sheets.size > 0
pub Notebook is Json

pub fn first_visit() -> Notebook {
  Notebook { sheets: [Worksheet { id: 1, run: example.cereals() }], next_id: 2, next_number: 1 }
}

pub fn Notebook.position_of(self, id: Int) -> Size? { @sheets.find_where(sheet => sheet.id == id) }
