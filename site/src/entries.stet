// Follows what's being typed in a cell. When that ends, in whatever way, the analyst is told unless
// the run has it.
import json { Json }
import storage
import extra/data_table/grid
import widgets/toasts
import ./columns { Column }
import ./editing
import ./lab
import ./navigation
import ./rows { Row }

// It has its vial's number and name, since the vial may be gone by the end. `field` is its
// column's name, which is how that has always been stored.
data Entry { run_id: Int, vial_id: Int, number: Int, name: Text, field: Text, text: Text }
data Open { entry: Entry? = none, is_reported: Bool = false }
Open is Json

// It's stored, so that an entry that's left by a reload is reported after it.
live open = storage.slot("open-entry", Open {}, area: :session, shows_notice: false)

task end_on_leaving {
  restart on navigation.screen, lab.sheet.id

  follow(none)
}

// Call this whenever the grid's edit changes.
pub fn follow(edited: grid.Editing<Row>?) {
  if @open.value.entry is some(was)
      and (edited?.record.id != was.vial_id or edited?.column.field != was.field) {
    report()
  }

  note(entry_in(edited))
}

pub fn call_off() { note(none) }

fn note(entry: Entry?) {
  if entry != @open.value.entry { @open.set(Open { entry }) }
}

// A cell that has only been opened has no entry to lose.
fn entry_in(edited: grid.Editing<Row>?) -> Entry? {
  it = try edited
  (row, column) = (it.record, columns.named(it.column.field))
  if row.has(column, it.text) { return none }
  Entry {
    run_id: lab.sheet.id,
    vial_id: row.id,
    number: row.position + 1,
    name: row.name,
    field: column.name,
    text: it.text,
  }
}

pub fn report() {
  entry = copy (@open.value.entry else return)
  column = columns.named(entry.field)
  row = editing.position_of(lab.current, entry.vial_id).map(it => rows.at(lab.current, it))
  if @open.value.is_reported or row?.has(column, entry.text) == true { return }

  still: Text = if entry.run_id == lab.sheet.id and row is some(it) {
    ", which is still {it.text_of(column) else "blank"}"
  } else {
    ""
  }

  toasts.show(
    "Vial {entry.number}: “{entry.text}” wasn't kept for {entry.name}'s {column.noun}{still}.",
    kind: :error,
    duration: 0s,
  )
  @open.set(Open { entry, is_reported: true })
}

var last_refusal = ""

// Says that a cell can't be edited, once for all the keys of an entry.
pub action refuse_key(row: Row, column: Column) {
  restart if running

  refusal = "Vial {row.position + 1}: {row.name}'s {column.noun} can't be edited."
  if refusal != @last_refusal { toasts.show(refusal, kind: :error) }
  @last_refusal = refusal
  await sleep(2s)
  @last_refusal = ""
}
