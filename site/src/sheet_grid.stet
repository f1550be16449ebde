// The grid that holds the open run's rows, and which of its cells is chosen.
import extra/data_table
import extra/data_table/cells
import extra/data_table/grid { Edit }
import ./columns { Column }
import ./editing
import ./lab
import ./navigation
import ./product_names
import ./rows { Row }
import ./run { Product }
import ./sheet_line { sheet_line }

fn grid_columns(products: [Product]) -> List<data_table.Column> {
  Column.all.map(
    it => data_table.column(
      it.name,
      it.heading,
      sortable: false,
      options: if it == :product { product_names.grid_options(products) } else { none },
      width: it.width,
      numeric: it.is_number,
    )
  )
}

// `on.entry` has what was typed in a cell. It never has a paste, which `edits_for` returns.
pub helper sheet_grid(on.entry: List<Edit<Row>>) {
  var caught: List<Edit<Row>>? = none  // It's none except inside `edits_for`.

  live layout = grid_columns(lab.current.products)

  pub live table =
    data_table.table(rows.all(lab.current), row => "{row.id}", @layout, is_paged: false)

  pub live cursor = grid.cursor(
    @table,
    can_edit: (row, name) => row.can_edit(columns.named(name)),
    on.edit: if @caught is none { on.entry(value) } else { @caught = value },
  )

  // Has the grid read a paste over the chosen block, and stores nothing. Returns none if the grid
  // refuses it, or finds nothing to change, which it then says on the line. The grid returns no
  // answer, and reports a paste by the same handler as typing, so its edits are caught on the way.
  pub fn edits_for(pasted: Str) -> List<Edit<Row>>? {
    @caught = some([])
    @cursor.paste(TextEvent { text: pasted })
    edits = try @caught.take()
    if edits.is_empty() { none } else { edits }
  }

  pub live line = sheet_line(@cursor)
  pub live open_column = @cursor.editing.map(it => columns.named(it.column.field))
  pub live chosen_vial = @cursor.cell.map(cell => lab.current.vials.get(cell.line)?.id) else none

  pub fn choose(vial_id: Int, column: Column) {
    position = editing.position_of(lab.current, vial_id) else return
    @cursor.go_to(cells.Cell { line: position, column: column.place() })
  }

  pub fn focus_on(vial_id: Int, column: Column) {
    choose(vial_id, column)
    Window.focus(@cursor.id)
  }

  // Going a few rows further first brings those into sight too, as they may be a new block of
  // reruns.
  task open_on_sought {
    vial_id = navigation.sought else return
    position = editing.position_of(lab.current, vial_id) else return
    further = min(position + 6, lab.current.vials.size - 1)
    choose(lab.current.vials[further].id, :name)
    await next_draw()
    focus_on(vial_id, :name)
  }
}
