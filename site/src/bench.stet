// The bench sheet, where the run is entered.
import browser
import icons { Icon }
import extra/data_table/grid
import widgets/dialog
import widgets/toasts
import ./bench_cells { Cell }
import ./chart { Chart }
import ./columns
import ./editing
import ./entries
import ./inspector { Inspector }
import ./lab
import ./pasting
import ./pointing
import ./product_field { ProductField }
import ./reorder_dialog { ReorderDialog }
import ./rows { Row }
import ./sheet_grid { sheet_grid }
import ./status
import ./wording

const usual_hint = "Choose a cell and type, or paste a block from a spreadsheet."
const nothing_changed = "Nothing was changed."

// Control with Alt is how some keyboards give a letter.
fn is_typing(event: KeyboardEvent) -> Bool {
  is_shortcut = event.meta_key or (event.ctrl_key and not event.alt_key)
  event.key.char_count() == 1 and event.key != " " and not is_shortcut
}

fn is_clearing(event: KeyboardEvent) -> Bool {
  event.key is "Delete" | "Backspace" and not (event.meta_key or event.ctrl_key or event.alt_key)
}

// Returns false, and says why, if the edits are refused.
fn store(edits: [grid.Edit<Row>]) -> ignorable Bool {
  blanked = edits.filter(it => it.after.product.is_empty() and not it.before.product.is_empty())
  if not blanked.is_empty() {
    names = wording.listed(blanked.map(it => "{it.before.name}'s"))
    toasts.show(
      "A sample has to have a product, so the blank wasn't kept for {names}.",
      kind: :warning,
    )
  }

  done = lab.change(run => {
    rows.store_all(edit run, edits)
    editing.check_codes(run)
  }) catch refusal {
    toasts.show(refusal.message(), kind: :error)
    return false
  }

  done is not none
}

// Without its failed control a sample would rest on the next one along, and without its failed
// result, or that result's controls, it could be measured again. So those need a second look.
action remove(vial_id: Int) {
  skip if running

  seen = copy lab.current
  position = editing.position_of(seen, vial_id) else return
  name = seen.name_at(position)
  if status.bears_failure(seen, vial_id) {
    why = if status.has_failure(seen, position) {
      "It has a failed result."
    } else {
      "A result that's outside its limits rests on it."
    }

    detail = "{why} Remove it only if it was entered by mistake, since a certificate could otherwise go out that shouldn't."
    if not await dialog.confirm(
      "Remove {name}?",
      detail: detail,
      accept: "Remove it",
      is_destructive: true,
    ) {
      return
    }
  }

  // While she was asked, another tab may have changed the run, or deleted it.
  if lab.current != seen {
    lab.say_outdated()
  } else if lab.change(run => editing.remove_vial(edit run, vial_id)) is not none {
    toasts.show("Removed {name}.")
  }
}

pub view Bench() {
  var is_reordering = false

  live sheet = sheet_grid(on.entry: store(value))
  live corrected = rows.corrected_cells(lab.corrections)

  task follow_entry {
    restart on @sheet.cursor.editing

    entries.follow(@sheet.cursor.editing)
  }

  fn hear_key(event: KeyboardEvent) {
    if @sheet.cursor.editing is some(edited) {
      if event.key == "Escape" and edited.problem is none { entries.call_off() }
    } else if is_clearing(event) {
      event.prevent_default()
      event.stop_propagation()
      paste("\n")  // One blank fills the whole block.
    } else if is_typing(event) and @sheet.cursor.cell is some(cell) {
      (row, column) = (@sheet.table.records[cell.line], columns.at(cell.column))
      if not row.can_edit(column) {
        entries.refuse_key(row, column)
      } else if column == :product and @sheet.cursor.begin() {
        // In a column with options, the grid would swap this key for an option's text.
        @sheet.cursor.set_text(event.key)
        event.prevent_default()
        event.stop_propagation()
      }
    }
  }

  fn hear_paste(event: ClipboardEvent) {
    if @sheet.cursor.editing is not none { return }
    clipboard = event.clipboard_data else return
    event.prevent_default()
    event.stop_propagation()
    paste(clipboard.get_data("text/plain"))
  }

  fn paste(text: Str) {
    block = @sheet.cursor.block else return
    before = copy @sheet.table.records
    lines = pasting.lay(text, before, block)
    if pasting.misplaced_row(lines, lab.current.products) is some(why) {
      toasts.show("{why}, so nothing was changed.", kind: :error)
      @sheet.line.say(nothing_changed)
      return
    }

    edits = @sheet.edits_for(text) else return
    is_taken = store(pasting.with_unchanged(edits, lines))
    @sheet.line.say(
      if is_taken { pasting.report(lines, before, @sheet.table.records) } else { nothing_changed }
    )
  }

  // These hear their events before the grid does.
  fn listen(sheet: HTMLElement) {
    pointing.keep_to_pressed_cell(sheet)
    sheet.on_keydown(event => hear_key(event), capture: true)
    sheet.on_paste(event => hear_paste(event), capture: true)
  }

  fn add_sample(after: Int?) {
    vial_id = lab.change(run => editing.add_sample(edit run, after: after)) else return
    @sheet.focus_on(vial_id, :name)
  }

  fn add_control(after: Int?) {
    vial_id = lab.change(run => editing.add_control(edit run, after: after)) else return
    @sheet.focus_on(vial_id, :iron)
  }

  <div class="bench">
    <Chart selected={@sheet.chosen_vial} on.select={@sheet.choose(value, :name)}/>
    <section class="sheet" class.has-news={@sheet.line.is_raised}>
      <header class="row">
        <hgroup>
          <h2>"Vials, in the order they were read"</h2>
          <p class="wide-only">{@sheet.open_column?.hint() else usual_hint}</p>
          <p class="narrow-only">"Tap a cell to fill it in. Swipe across for the readings."</p>
        </hgroup>
        <button class="small end" on.click={add_sample(none)}>
          <Icon name={icons.plus}/>"Sample"
        </button>
        <button class="small" on.click={add_control(none)}>
          <Icon name={icons.plus}/>"Control"
        </button>
        <button
          class="small ghost"
          disabled={lab.current.vials.size < 2}
          on.click={@is_reordering = true}
        >
          <Icon name={icons.arrow_up_down}/>"Reorder"
        </button>
      </header>
      <grid.Grid
        table={@sheet.table}
        cursor={@sheet.cursor}
        label="Bench sheet"
        class="vials pin-first"
        empty="There are no vials yet. Begin with a control."
        role="presentation"
        on.mount={listen(element)}
        on.focusout={if @sheet.cursor.editing?.problem is not none { entries.report() }}
        // A finger has no keys to start an edit with, so for it one tap on a cell is enough.
        on.mousedown={
          if pointing.is_tap_on_cell(event) and @sheet.cursor.editing is none {
            @sheet.cursor.open()
          }
        }
      >
        view cell(row, name) {
          column = columns.named(name)
          <Cell row={row} column={column} is_corrected={@corrected.has((row.id, column))}/>
        }
        view editor(edited) {
          if columns.named(edited.column.field) == :product {
            <ProductField cursor={@sheet.cursor} edited={edited}/>
          } else {
            <grid.Editor cursor={@sheet.cursor} editing={edited}/>
          }
        }
      </grid.Grid>
      <p class="report" role="status">{@sheet.line.own_words}</p>
    </section>
    if @is_reordering { <ReorderDialog on.close={@is_reordering = false}/> }
    if @sheet.chosen_vial is some(vial_id) {
      <Inspector key={vial_id} vial_id={vial_id}>
        <button class="small ghost" on.click={add_sample(vial_id)}>
          <Icon name={icons.plus}/>"Sample after"
        </button>
        <button class="small ghost" on.click={add_control(vial_id)}>
          <Icon name={icons.plus}/>"Control after"
        </button>
        <button
          class="small ghost icon end"
          aria-label="Remove"
          data-tip="Remove this vial"
          on.click={remove(vial_id)}
        >
          <Icon name={icons.trash_2}/>
        </button>
      </Inspector>
    }
  </div>
}
