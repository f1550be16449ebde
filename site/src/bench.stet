// The screen where the run is entered: the chart, the bench sheet and its side panel.
import browser
import icons { Icon }
import extra/data_table/grid
import widgets/dialog
import widgets/toasts
import ./bench_cells { Cell }
import ./chart { Chart }
import ./columns
import ./editing
import ./inspector { Inspector }
import ./lab
import ./product_field { ProductField }
import ./reorder_dialog { ReorderDialog }
import ./rows
import ./sheet_grid { sheet_grid }
import ./sheet_input { sheet_input }
import ./status

const usual_hint = "Choose a cell and type, or paste a block from a spreadsheet."

// Without its failed control a sample would rest on the next one along, and without its failed
// result, or that result's controls, it could be measured again. So those need a second look.
action remove(vial_id: Int) {
  skip if running

  seen = copy lab.current
  position = editing.position_of(seen, vial_id) else return
  name = seen.name_at(position)
  if status.bears_failure(seen, vial_id) {
    why = if status.has_failure(seen, position) {
      "It has a failed result."
    } else {
      "A result that's outside its limits rests on it."
    }

    detail = "{why} Remove it only if it was entered by mistake, since a certificate could otherwise go out that shouldn't."
    if not await dialog.confirm(
      "Remove {name}?",
      detail: detail,
      accept: "Remove it",
      is_destructive: true,
    ) {
      return
    }
  }

  // While she was asked, another tab may have changed the run, or deleted it.
  if lab.current != seen {
    lab.say_outdated()
  } else if lab.change(run => editing.remove_vial(edit run, vial_id)) is not none {
    toasts.show("Removed {name}.")
  }
}

pub view Bench() {
  var is_reordering = false

  live sheet = sheet_grid()
  live input = sheet_input(@sheet)
  live corrected = rows.corrected_cells(lab.corrections)

  fn add_sample(after: Int?) {
    vial_id = lab.change(run => editing.add_sample(edit run, after: after)) else return
    @sheet.focus_on(vial_id, :name)
  }

  fn add_control(after: Int?) {
    vial_id = lab.change(run => editing.add_control(edit run, after: after)) else return
    @sheet.focus_on(vial_id, :iron)
  }

  <div class="bench">
    <Chart selected={@sheet.chosen_vial} on.select={@sheet.choose(value, :name)}/>
    <section class="sheet" class.has-news={@sheet.line.is_raised}>
      <header class="row">
        <hgroup>
          <h2>"Vials, in the order they were read"</h2>
          <p class="wide-only">{@sheet.open_column?.hint() else usual_hint}</p>
          <p class="narrow-only">"Tap a cell to fill it in. Swipe across for the readings."</p>
        </hgroup>
        <button class="small end" on.click={add_sample(none)}>
          <Icon name={icons.plus}/>"Sample"
        </button>
        <button class="small" on.click={add_control(none)}>
          <Icon name={icons.plus}/>"Control"
        </button>
        <button
          class="small ghost"
          disabled={lab.current.vials.size < 2}
          on.click={@is_reordering = true}
        >
          <Icon name={icons.arrow_up_down}/>"Reorder"
        </button>
      </header>
      <grid.Grid
        table={@sheet.table}
        cursor={@sheet.cursor}
        label="Bench sheet"
        class="vials pin-first"
        empty="There are no vials yet. Begin with a control."
        role="presentation"
        on.mount={@input.listen(element)}
        on.focusout={@input.hear_leaving()}
        on.mousedown={@input.hear_press(event)}
      >
        view cell(row, name) {
          column = columns.named(name)
          <Cell row={row} column={column} is_corrected={@corrected.has((row.id, column))}/>
        }
        view editor(edited) {
          if columns.named(edited.column.field) == :product {
            <ProductField cursor={@sheet.cursor} edited={edited}/>
          } else {
            <grid.Editor cursor={@sheet.cursor} editing={edited}/>
          }
        }
      </grid.Grid>
      <p class="report" role="status">{@sheet.line.own_words}</p>
    </section>
    if @is_reordering { <ReorderDialog on.close={@is_reordering = false}/> }
    if @sheet.chosen_vial is some(vial_id) {
      <Inspector key={vial_id} vial_id={vial_id}>
        <button class="small ghost" on.click={add_sample(vial_id)}>
          <Icon name={icons.plus}/>"Sample after"
        </button>
        <button class="small ghost" on.click={add_control(vial_id)}>
          <Icon name={icons.plus}/>"Control after"
        </button>
        <button
          class="small ghost icon end"
          aria-label="Remove"
          data-tip="Remove this vial"
          on.click={remove(vial_id)}
        >
          <Icon name={icons.trash_2}/>
        </button>
      </Inspector>
    }
  </div>
}
