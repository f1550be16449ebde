// The list of all that can't be certified yet.
import icons { Icon }
import locale
import extra/data_table
import widgets/toasts
import ./editing
import ./lab
import ./navigation
import ./parts { Element }
import ./rerun_rows
import ./reruns

fn queue() {
  first_new = lab.current.vials.size
  count = lab.change(run => editing.queue_reruns(edit run)) else return
  opening_control = lab.current.vials.get(first_new) else return
  navigation.show_vial(opening_control.id)
  toasts.show(
    "Added {count.with_noun("rerun", "reruns")} between new controls. Enter their readings when you have them."
  )
}

pub view RerunsScreen() {
  live rows = rerun_rows.all(lab.current)
  live vials_needed = reruns.portions(lab.current).size
  live columns = [
    data_table.column("sample_code", "Sample", sortable: false, width: 160, cell_class: "card-top"),
    data_table.column("measure", "For", width: 170, cell_class: "card-top", has_data: false),
    data_table.column("why", "Why", sortable: false, cell_class: "wrap"),
    data_table.column("what_to_do", "What to do", sortable: false, cell_class: "wrap"),
  ]
  live table = data_table.table(@rows, row => row.id(), @columns, is_paged: false)

  <section class="sheet">
    <header class="row">
      <hgroup>
        <h2>"Rerun list"</h2>
        <p>"{lab.current.name}, {locale.date(lab.current.date)}"</p>
      </hgroup>
      if not @rows.is_empty() {
        <button class="end screen-only" on.click={Window.print()}>
          <Icon name={icons.printer}/>"Print"
        </button>
      }
      if @vials_needed > 0 {
        <button class="primary screen-only" on.click={queue()}>
          "Add {@vials_needed.with_noun("rerun", "reruns")} to the run"
        </button>
      }
    </header>
    if @rows.is_empty() {
      <div class="empty"><Icon name={icons.circle_check}/><p>"Nothing needs another run."</p></div>
    } else {
      <data_table.Table table={@table} label="Rerun list" class="reruns">
        view cell(row, field) { <Cell row={row} field={field}/> }
      </data_table.Table>
    }
  </section>
}

view Cell(row: rerun_rows.Row, field: Str) {
  match field {
    "sample_code" => <strong>{row.sample_code}</strong>
    "measure" => <span class="tiles">
      for nutrient in row.nutrients { <Element nutrient={nutrient}/> }
    </span>
    "why" => <span class="why">{row.why}</span>
    else => if row.is_waiting and row.vial_id is some(id) {
      <button class="link what" on.click={navigation.show_vial(id)}>{row.what_to_do}</button>
    } else {
      <strong class="what">{row.what_to_do}</strong>
    }
  }
}
