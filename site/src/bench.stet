// The bench sheet, where the run is entered.
import icons { Icon }
import extra/data_table { Column, FilterOption }
import extra/data_table/cells
import extra/data_table/grid
import widgets/dialog
import widgets/toasts
import ./chart { Chart }
import ./editing
import ./inspector { Inspector }
import ./lab
import ./navigation
import ./nutrients { Nutrient }
import ./parts { StatusIcon }
import ./quantities { plain }
import ./reorder_dialog { ReorderDialog }
import ./rows { Row }
import ./run { Product }
import ./status

const name_column = 0
const iron_column = 5

fn columns_for(products: [Product]) -> List<Column> {
  options = products.map(it => FilterOption { value: it.title(), label: it.title() })
  [
    data_table.column("name", "Vial", sortable: false, width: 156),
    data_table.column("product", "Product", sortable: false, options: options),
    data_table.column("weight", "Weight g", sortable: false, width: 80),
    data_table.column("volume", "Volume mL", sortable: false, width: 92),
    data_table.column("dilution", "Dilution", sortable: false, width: 72),
    data_table.column("iron", "Fe mg/L", sortable: false, width: 92),
    data_table.column("calcium", "Ca mg/L", sortable: false, width: 92),
    data_table.column("sodium", "Na mg/L", sortable: false, width: 92),
  ]
}

fn store(edits: [grid.Edit<Row>]) {
  lab.change(run => {
    for edited in edits { rows.store(edit run, edited.after, edited.fields) }
    editing.check_codes(run)
  }) catch refusal {
    toasts.show(refusal.message(), kind: :error)
  }
}

// Without its failed control a sample would rest on the next one along, so that needs a second
// look.
action remove(vial_id: Int) {
  skip if running

  position = editing.position_of(lab.current, vial_id) else return
  name = lab.current.name_at(position)
  statuses = Nutrient.all.filter_map(nutrient => status.at(lab.current, position, nutrient))
  if statuses.has(:failed) or statuses.has(:outside) {
    detail = "It has a failed result. Remove it only if it was entered by mistake, since a certificate could otherwise go out that shouldn't."
    if not await dialog.confirm(
      "Remove {name}?",
      detail: detail,
      accept: "Remove it",
      is_destructive: true,
    ) {
      return
    }
  }

  lab.change(run => editing.remove_vial(edit run, vial_id))
  toasts.show("Removed {name}.")
}

pub view Bench() {
  var is_reordering = false

  live columns = columns_for(lab.current.products)
  live table = data_table.table(rows.all(lab.current), row => "{row.id}", @columns, is_paged: false)
  live cursor =
    grid.cursor(@table, can_edit: (row, field) => row.can_edit(field), on.edit: store(value))

  live selected = @cursor.cell.map(cell => lab.current.vials.get(cell.line)?.id) else none

  fn select(vial_id: Int, column: Size) {
    line = editing.position_of(lab.current, vial_id) else return
    @cursor.go_to(cells.Cell { line, column })
  }

  // Going a few rows further first brings those into sight too, as they may be a new block of
  // reruns.
  task open_on_sought {
    vial_id = navigation.sought else return
    line = editing.position_of(lab.current, vial_id) else return
    @cursor.go_to(cells.Cell {
      line: min(line + 6, lab.current.vials.size - 1),
      column: name_column,
    })

    await next_draw()
    select(vial_id, name_column)
    Window.focus(@cursor.id)
  }

  fn add_sample(after: Int?) {
    select(lab.change(run => editing.add_sample(edit run, after: after)), name_column)
    Window.focus(@cursor.id)
  }

  fn add_control(after: Int?) {
    select(lab.change(run => editing.add_control(edit run, after: after)), iron_column)
    Window.focus(@cursor.id)
  }

  <div class="bench">
    <Chart selected={@selected} on.select={select(value, name_column)}/>
    <section class="sheet">
      <header class="row">
        <hgroup>
          <h2>"Vials, in the order they were read"</h2>
          <p class="wide-only">"Choose a cell and type, or paste a block from a spreadsheet."</p>
          <p class="narrow-only">
            "Double-tap a cell to fill it in. Swipe across for the readings."
          </p>
        </hgroup>
        <button class="small end" on.click={add_sample(none)}>
          <Icon name={icons.plus}/>"Sample"
        </button>
        <button class="small" on.click={add_control(none)}>
          <Icon name={icons.plus}/>"Control"
        </button>
        <button
          class="small ghost"
          disabled={lab.current.vials.size < 2}
          on.click={@is_reordering = true}
        >
          <Icon name={icons.arrow_up_down}/>"Reorder"
        </button>
      </header>
      <grid.Grid
        table={@table}
        cursor={@cursor}
        label="Bench sheet"
        class="vials pin-first"
        empty="There are no vials yet. Begin with a control."
      >
        view cell(row, field) { <Cell row={row} field={field}/> }
      </grid.Grid>
    </section>
    if @is_reordering { <ReorderDialog on.close={@is_reordering = false}/> }
    if @selected is some(vial_id) {
      <Inspector key={vial_id} vial_id={vial_id}>
        <button class="small ghost" on.click={add_sample(vial_id)}>
          <Icon name={icons.plus}/>"Sample after"
        </button>
        <button class="small ghost" on.click={add_control(vial_id)}>
          <Icon name={icons.plus}/>"Control after"
        </button>
        <button
          class="small ghost icon end"
          aria-label="Remove"
          data-tip="Remove this vial"
          on.click={remove(vial_id)}
        >
          <Icon name={icons.trash_2}/>
        </button>
      </Inspector>
    }
  </div>
}

view Cell(row: Row, field: Str) {
  match field {
    "name" => {
      <span class="vial-name" data-kind={row.kind}>
        <small>"{row.position + 1}"</small>
        " {row.name} "
        if row.kind == :rerun { <span class="badge">"rerun"</span> }
      </span>
    }
    "product" => <span class="product">{row.product_name}</span>
    "weight" => <Entry row={row} text={row.weight.map(it => "{it}")}/>
    "volume" => <Entry row={row} text={row.volume.map(it => plain(it))}/>
    "dilution" => <Entry row={row} text={row.dilution.map(it => "×{plain(it)}")}/>
    else => if Nutrient.from_name(field) is some(nutrient) {
      <ReadingCell row={row} nutrient={nutrient}/>
    }
  }
}

view Entry(row: Row, text: Text?) {
  if text is some(entered) {
    {entered}
  } else if row.kind != :control {
    <span class="blank" role="img" aria-label="Not entered"></span>
  }
}

view ReadingCell(row: Row, nutrient: Nutrient) {
  position = editing.position_of(lab.current, row.id) else return
  state = status.at(lab.current, position, nutrient) else return

  <span class="reading" data-status={state}>
    if row.readings().of(nutrient) is some(reading) {
      <span>{plain(reading)}</span>
      <StatusIcon state={state}/>
    } else {
      <span class="blank" role="img" aria-label="Not entered"></span>
    }
  </span>
}
