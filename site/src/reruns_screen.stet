// The list of all that can't be certified yet.
import icons { Icon }
import locale
import time
import extra/data_table
import widgets/toasts
import ./day_form { DayForm }
import ./editing
import ./lab
import ./navigation
import ./parts { Element }
import ./rerun_rows
import ./reruns

fn queue(day: time.Date) {
  first_new = lab.current.vials.size
  count = lab.change(run => editing.queue_reruns(edit run, day)) else return
  opening_control = lab.current.vials.get(first_new) else return
  navigation.show_vial(opening_control.id)
  toasts.show(
    "Added {count.with_noun("rerun", "reruns")} between new controls. Enter their readings when you have them."
  )
}

pub view RerunsScreen() {
  // It's none unless she's being asked for the reruns' day.
  var offered_day: time.Date? = none

  live rows = rerun_rows.all(lab.current)
  live planned = reruns.portions(lab.current)
  live columns = [
    data_table.column("sample_code", "Sample", sortable: false, width: 160, cell_class: "card-top"),
    data_table.column("measure", "For", width: 170, cell_class: "card-top", has_data: false),
    data_table.column("why", "Why", sortable: false, cell_class: "wrap"),
    data_table.column("what_to_do", "What to do", sortable: false, cell_class: "wrap"),
  ]
  live table = data_table.table(@rows, row => row.id(), @columns, is_paged: false)

  <section class="sheet">
    <header class="row">
      <hgroup>
        <h2>"Rerun list"</h2>
        <p>"{lab.current.name}, {locale.date(lab.current.date)}"</p>
      </hgroup>
      if not @rows.is_empty() {
        <button class="end screen-only" on.click={Window.print()}>
          <Icon name={icons.printer}/>"Print"
        </button>
      }
      if not @planned.is_empty() {
        <button class="primary screen-only" on.click={@offered_day = lab.today()}>
          "Add {@planned.size.with_noun("rerun", "reruns")} to the run"
        </button>
      }
    </header>
    if @rows.is_empty() {
      <div class="empty"><Icon name={icons.circle_check}/><p>"Nothing needs another run."</p></div>
    } else {
      <data_table.Table table={@table} label="Rerun list" class="reruns">
        view cell(row, field) { <Cell row={row} field={field}/> }
      </data_table.Table>
    }
  </section>
  if @offered_day is some(today) {
    <DayForm
      title="The day of the reruns"
      hint="It goes to the reruns and their new controls, and can be corrected on the bench sheet."
      label="Add them"
      offered={today}
      subject={@planned}
      on.save={queue(value)}
      on.close={@offered_day = none}
    />
  }
}

view Cell(row: rerun_rows.Row, field: Str) {
  match field {
    "sample_code" => <strong>{row.sample_code}</strong>
    "measure" => <span class="tiles">
      for nutrient in row.nutrients { <Element nutrient={nutrient}/> }
    </span>
    "why" => <span class="why">{row.why}</span>
    else => if row.is_waiting and row.vial_id is some(id) {
      <button class="link what" on.click={navigation.show_vial(id)}>{row.what_to_do}</button>
    } else {
      <strong class="what">{row.what_to_do}</strong>
    }
  }
}
