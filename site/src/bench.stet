// The bench sheet, where the run is entered.
import icons { Icon }
import extra/data_table { Column, FilterOption }
import extra/data_table/grid
import widgets/toasts
import ./editing
import ./lab
import ./nutrients { Nutrient }
import ./parts { StatusIcon }
import ./quantities { plain }
import ./rows { Row }
import ./run { Product }
import ./status

fn columns_for(products: [Product]) -> List<Column> {
  options = products.map(it => FilterOption { value: it.title(), label: it.title() })
  [
    data_table.column("name", "Vial", sortable: false, width: 150),
    data_table.column("product", "Product", sortable: false, options: options),
    data_table.column("weight", "Weight g", sortable: false, width: 84),
    data_table.column("volume", "Volume mL", sortable: false, width: 96),
    data_table.column("dilution", "Dilution", sortable: false, width: 80),
    data_table.column("iron", "Fe mg/L", sortable: false, width: 100),
    data_table.column("calcium", "Ca mg/L", sortable: false, width: 100),
    data_table.column("sodium", "Na mg/L", sortable: false, width: 100),
  ]
}

fn store(edits: [grid.Edit<Row>]) {
  lab.change(run => {
    for edited in edits { rows.store(edit run, edited.after, edited.fields) }
    editing.check_codes(run)
  }) catch refusal {
    toasts.show(refusal.message(), kind: :error)
  }
}

pub view Bench() {
  live columns = columns_for(lab.current.products)
  live table = data_table.table(rows.all(lab.current), row => "{row.id}", @columns, is_paged: false)
  live cursor =
    grid.cursor(@table, can_edit: (row, field) => row.can_edit(field), on.edit: store(value))

  <section class="sheet">
    <header class="row">
      <h2>"Vials, in the order they were read"</h2>
      <button class="small end" on.click={lab.change(run => editing.add_sample(edit run))}>
        <Icon name={icons.plus}/>"Sample"
      </button>
      <button class="small" on.click={lab.change(run => editing.add_control(edit run))}>
        <Icon name={icons.plus}/>"Control"
      </button>
    </header>
    <grid.Grid
      table={@table}
      cursor={@cursor}
      label="Bench sheet"
      class="vials"
      empty="There are no vials yet. Begin with a control."
    >
      view cell(row, field) { <Cell row={row} field={field}/> }
    </grid.Grid>
  </section>
}

view Cell(row: Row, field: Str) {
  match field {
    "name" => {
      <span class="vial-name" data-kind={row.kind}>
        <small>"{row.position + 1}"</small>
        " {row.name} "
        if row.kind == :rerun { <span class="badge">"rerun"</span> }
      </span>
    }
    "product" => <span class="product">
      {if row.kind == :control { "Control" } else { row.product }}
    </span>
    "weight" => <Entry row={row} text={row.weight.map(it => "{it}")}/>
    "volume" => <Entry row={row} text={row.volume.map(it => plain(it))}/>
    "dilution" => <Entry row={row} text={row.dilution.map(it => "×{plain(it)}")}/>
    else => if Nutrient.from_name(field) is some(nutrient) {
      <ReadingCell row={row} nutrient={nutrient}/>
    }
  }
}

view Entry(row: Row, text: Text?) {
  if text is some(entered) {
    {entered}
  } else if row.kind != :control {
    <span class="blank" role="img" aria-label="Not entered"></span>
  }
}

view ReadingCell(row: Row, nutrient: Nutrient) {
  position = editing.position_of(lab.current, row.id) else return
  state = status.at(lab.current, position, nutrient) else return

  <span class="reading" data-status={state}>
    if row.readings().of(nutrient) is some(reading) {
      <span>{plain(reading)}</span>
      <StatusIcon state={state}/>
    } else {
      <span class="blank" role="img" aria-label="Not entered"></span>
    }
  </span>
}
