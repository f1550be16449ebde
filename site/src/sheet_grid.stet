// The grid that holds the open run's rows: which of its cells is chosen, and how its edits reach
// the run.
import extra/data_table
import extra/data_table/cells
import extra/data_table/grid { Edit }
import widgets/toasts
import ./columns { Column }
import ./editing
import ./lab
import ./navigation
import ./product_names
import ./rows { Row }
import ./run { Product }
import ./sheet_line { sheet_line }
import ./wording

fn grid_columns(products: [Product]) -> List<data_table.Column> {
  Column.all.map(
    it => data_table.column(
      it.name,
      it.heading,
      sortable: false,
      options: if it == :product { product_names.grid_options(products) } else { none },
      width: it.width,
      numeric: it.is_number,
    )
  )
}

// Returns false, and says why, if the edits are refused.
pub fn store(edits: [Edit<Row>]) -> ignorable Bool {
  blanked = edits.filter(it => it.after.product.is_empty() and not it.before.product.is_empty())
  if not blanked.is_empty() {
    names = wording.listed(blanked.map(it => "{it.before.name}'s"))
    toasts.show(
      "A sample has to have a product, so the blank wasn't kept for {names}.",
      kind: :warning,
    )
  }

  done = lab.change(run => {
    rows.store_all(edit run, edits)
    editing.check_codes(run)
  }) catch refusal {
    toasts.show(refusal.message(), kind: :error)
    return false
  }

  done is not none
}

pub helper sheet_grid() {
  var caught: List<Edit<Row>>? = none  // It's none except inside `edits_for`.

  live layout = grid_columns(lab.current.products)

  pub live table =
    data_table.table(rows.all(lab.current), row => "{row.id}", @layout, is_paged: false)

  pub live cursor = grid.cursor(
    @table,
    can_edit: (row, name) => row.can_edit(columns.named(name)),
    on.edit: if @caught is none { store(value) } else { @caught = value },
  )

  // Has the grid read a paste over the chosen block, and stores nothing. Returns none if the grid
  // refuses it, or finds nothing to change, which it then says on the line. The grid returns no
  // answer, and reports a paste by the same handler as typing, so its edits are caught on the way.
  pub fn edits_for(pasted: Str) -> List<Edit<Row>>? {
    @caught = some([])
    @cursor.paste(TextEvent { text: pasted })
    edits = try @caught.take()
    if edits.is_empty() { none } else { edits }
  }

  pub live line = sheet_line(@cursor)
  pub live open_column = @cursor.editing.map(it => columns.named(it.column.field))
  pub live chosen_vial = @cursor.cell.map(cell => lab.current.vials.get(cell.line)?.id) else none

  pub fn choose(vial_id: Int, column: Column) {
    position = editing.position_of(lab.current, vial_id) else return
    @cursor.go_to(cells.Cell { line: position, column: column.place() })
  }

  pub fn focus_on(vial_id: Int, column: Column) {
    choose(vial_id, column)
    Window.focus(@cursor.id)
  }

  // Going a few rows further first brings those into sight too, as they may be a new block of
  // reruns.
  task open_on_sought {
    vial_id = navigation.sought else return
    position = editing.position_of(lab.current, vial_id) else return
    further = min(position + 6, lab.current.vials.size - 1)
    choose(lab.current.vials[further].id, :name)
    await next_draw()
    focus_on(vial_id, :name)
  }
}
