// The bench sheet, where the run is entered.
import browser
import icons { Icon }
import extra/data_table
import extra/data_table/cells
import extra/data_table/grid
import widgets/dialog
import widgets/toasts
import ./bench_cells { Cell }
import ./chart { Chart }
import ./columns { Column }
import ./editing
import ./entries
import ./inspector { Inspector }
import ./lab
import ./navigation
import ./pasting
import ./pointing
import ./product_field { ProductField }
import ./product_names
import ./reorder_dialog { ReorderDialog }
import ./rows { Row }
import ./run { Product }
import ./sheet_line
import ./status
import ./wording

const usual_hint = "Choose a cell and type, or paste a block from a spreadsheet."
const nothing_changed = "Nothing was changed."

fn columns_for(products: [Product]) -> List<data_table.Column> {
  Column.all.map(
    it => data_table.column(
      it.name,
      it.heading,
      sortable: false,
      options: if it == :product { product_names.grid_options(products) } else { none },
      width: it.width,
      numeric: it.is_number,
    )
  )
}

// Control with Alt is how some keyboards give a letter.
fn is_typing(event: KeyboardEvent) -> Bool {
  is_shortcut = event.meta_key or (event.ctrl_key and not event.alt_key)
  event.key.char_count() == 1 and event.key != " " and not is_shortcut
}

fn is_clearing(event: KeyboardEvent) -> Bool {
  event.key is "Delete" | "Backspace" and not (event.meta_key or event.ctrl_key or event.alt_key)
}

// Returns false, and says why, if the edits are refused.
fn store(edits: [grid.Edit<Row>]) -> ignorable Bool {
  blanked = edits.filter(it => it.after.product.is_empty() and not it.before.product.is_empty())
  if not blanked.is_empty() {
    names = wording.listed(blanked.map(it => "{it.before.name}'s"))
    toasts.show(
      "A sample has to have a product, so the blank wasn't kept for {names}.",
      kind: :warning,
    )
  }

  done = lab.change(run => {
    rows.store_all(edit run, edits)
    editing.check_codes(run)
  }) catch refusal {
    toasts.show(refusal.message(), kind: :error)
    return false
  }

  done is not none
}

// Without its failed control a sample would rest on the next one along, and without its failed
// result, or that result's controls, it could be measured again. So those need a second look.
action remove(vial_id: Int) {
  skip if running

  seen = copy lab.current
  position = editing.position_of(seen, vial_id) else return
  name = seen.name_at(position)
  if status.bears_failure(seen, vial_id) {
    why = if status.has_failure(seen, position) {
      "It has a failed result."
    } else {
      "A result that's outside its limits rests on it."
    }

    detail = "{why} Remove it only if it was entered by mistake, since a certificate could otherwise go out that shouldn't."
    if not await dialog.confirm(
      "Remove {name}?",
      detail: detail,
      accept: "Remove it",
      is_destructive: true,
    ) {
      return
    }
  }

  // While she was asked, another tab may have changed the run, or deleted it.
  if lab.current != seen {
    lab.say_outdated()
  } else if lab.change(run => editing.remove_vial(edit run, vial_id)) is not none {
    toasts.show("Removed {name}.")
  }
}

pub view Bench() {
  var is_reordering = false
  var pasted: List<grid.Edit<Row>>? = none  // It's none except while the grid reads a paste.

  live layout = columns_for(lab.current.products)
  live table = data_table.table(rows.all(lab.current), row => "{row.id}", @layout, is_paged: false)
  live cursor = grid.cursor(
    @table,
    can_edit: (row, name) => row.can_edit(columns.named(name)),
    on.edit: if @pasted is none { store(value) } else { @pasted = value },
  )

  live line = sheet_line.sheet_line(@cursor)
  live open_column = @cursor.editing.map(it => columns.named(it.column.field))
  live corrected = rows.corrected_cells(lab.corrections)
  live selected = @cursor.cell.map(cell => lab.current.vials.get(cell.line)?.id) else none

  fn select(vial_id: Int, column: Column) {
    position = editing.position_of(lab.current, vial_id) else return
    @cursor.go_to(cells.Cell { line: position, column: column.place() })
  }

  // Going a few rows further first brings those into sight too, as they may be a new block of
  // reruns.
  task open_on_sought {
    vial_id = navigation.sought else return
    position = editing.position_of(lab.current, vial_id) else return
    @cursor.go_to(cells.Cell {
      line: min(position + 6, lab.current.vials.size - 1),
      column: Column.name.place(),
    })

    await next_draw()
    select(vial_id, :name)
    Window.focus(@cursor.id)
  }

  task follow_entry {
    restart on @cursor.editing

    entries.follow(@cursor.editing)
  }

  fn hear_key(event: KeyboardEvent) {
    if @cursor.editing is some(edited) {
      if event.key == "Escape" and edited.problem is none { entries.call_off() }
    } else if is_clearing(event) {
      event.prevent_default()
      event.stop_propagation()
      paste("\n")  // One blank fills the whole block.
    } else if is_typing(event) and @cursor.cell is some(cell) {
      (row, column) = (@table.records[cell.line], columns.at(cell.column))
      if not row.can_edit(column) {
        entries.refuse_key(row, column)
      } else if column == :product and @cursor.begin() {
        // In a column with options, the grid would swap this key for an option's text.
        @cursor.set_text(event.key)
        event.prevent_default()
        event.stop_propagation()
      }
    }
  }

  fn hear_paste(event: ClipboardEvent) {
    if @cursor.editing is not none { return }
    clipboard = event.clipboard_data else return
    event.prevent_default()
    event.stop_propagation()
    paste(clipboard.get_data("text/plain"))
  }

  fn paste(text: Str) {
    block = @cursor.block else return
    before = copy @table.records
    lines = pasting.lay(text, before, block)
    if pasting.misplaced_row(lines, lab.current.products) is some(why) {
      toasts.show("{why}, so nothing was changed.", kind: :error)
      @line.say(nothing_changed)
      return
    }

    @pasted = some([])
    @cursor.paste(TextEvent { text })
    edits = @pasted.take() else []

    // The grid has then refused it, or found nothing to change, and says so itself.
    if edits.is_empty() { return }

    is_taken = store(pasting.with_unchanged(edits, lines))
    @line.say(
      if is_taken { pasting.report(lines, before, @table.records) } else { nothing_changed }
    )
  }

  // These hear their events before the grid does.
  fn listen(sheet: HTMLElement) {
    pointing.keep_to_pressed_cell(sheet)
    sheet.on_keydown(event => hear_key(event), capture: true)
    sheet.on_paste(event => hear_paste(event), capture: true)
  }

  fn add_sample(after: Int?) {
    vial_id = lab.change(run => editing.add_sample(edit run, after: after)) else return
    select(vial_id, :name)
    Window.focus(@cursor.id)
  }

  fn add_control(after: Int?) {
    vial_id = lab.change(run => editing.add_control(edit run, after: after)) else return
    select(vial_id, :iron)
    Window.focus(@cursor.id)
  }

  <div class="bench">
    <Chart selected={@selected} on.select={select(value, :name)}/>
    <section class="sheet" class.has-news={@line.is_raised}>
      <header class="row">
        <hgroup>
          <h2>"Vials, in the order they were read"</h2>
          <p class="wide-only">{@open_column?.hint() else usual_hint}</p>
          <p class="narrow-only">"Tap a cell to fill it in. Swipe across for the readings."</p>
        </hgroup>
        <button class="small end" on.click={add_sample(none)}>
          <Icon name={icons.plus}/>"Sample"
        </button>
        <button class="small" on.click={add_control(none)}>
          <Icon name={icons.plus}/>"Control"
        </button>
        <button
          class="small ghost"
          disabled={lab.current.vials.size < 2}
          on.click={@is_reordering = true}
        >
          <Icon name={icons.arrow_up_down}/>"Reorder"
        </button>
      </header>
      <grid.Grid
        table={@table}
        cursor={@cursor}
        label="Bench sheet"
        class="vials pin-first"
        empty="There are no vials yet. Begin with a control."
        role="presentation"
        on.mount={listen(element)}
        on.focusout={if @cursor.editing?.problem is not none { entries.report() }}
        // A finger has no keys to start an edit with, so for it one tap on a cell is enough.
        on.mousedown={
          if pointing.is_tap_on_cell(event) and @cursor.editing is none { @cursor.open() }
        }
      >
        view cell(row, name) {
          column = columns.named(name)
          <Cell row={row} column={column} is_corrected={@corrected.has((row.id, column))}/>
        }
        view editor(edited) {
          if columns.named(edited.column.field) == :product {
            <ProductField cursor={@cursor} edited={edited}/>
          } else {
            <grid.Editor cursor={@cursor} editing={edited}/>
          }
        }
      </grid.Grid>
      <p class="report" role="status">{@line.own_words}</p>
    </section>
    if @is_reordering { <ReorderDialog on.close={@is_reordering = false}/> }
    if @selected is some(vial_id) {
      <Inspector key={vial_id} vial_id={vial_id}>
        <button class="small ghost" on.click={add_sample(vial_id)}>
          <Icon name={icons.plus}/>"Sample after"
        </button>
        <button class="small ghost" on.click={add_control(vial_id)}>
          <Icon name={icons.plus}/>"Control after"
        </button>
        <button
          class="small ghost icon end"
          aria-label="Remove"
          data-tip="Remove this vial"
          on.click={remove(vial_id)}
        >
          <Icon name={icons.trash_2}/>
        </button>
      </Inspector>
    }
  </div>
}
