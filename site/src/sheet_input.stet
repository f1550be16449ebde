// What keys, pastes and taps do on the bench sheet, where that's more than the grid does itself.
import browser
import ./columns
import ./entries
import ./pasting
import ./pointing
import ./sheet_grid { sheet_grid }

// Control with Alt is how some keyboards give a letter.
fn is_typing(event: KeyboardEvent) -> Bool {
  is_shortcut = event.meta_key or (event.ctrl_key and not event.alt_key)
  event.key.char_count() == 1 and event.key != " " and not is_shortcut
}

fn is_clearing(event: KeyboardEvent) -> Bool {
  event.key is "Delete" | "Backspace" and not (event.meta_key or event.ctrl_key or event.alt_key)
}

// Neither the browser nor the grid then acts on it.
fn take_over(event: KeyboardEvent) {
  event.prevent_default()
  event.stop_propagation()
}

pub helper sheet_input(sheet: sheet_grid) {
  task follow_entry {
    restart on sheet.cursor.editing

    entries.follow(sheet.cursor.editing)
  }

  // These hear their events before the grid does.
  pub fn listen(element: HTMLElement) {
    pointing.keep_to_pressed_cell(element)
    element.on_keydown(event => hear_key(event), capture: true)
    element.on_paste(event => hear_paste(event), capture: true)
  }

  fn hear_key(event: KeyboardEvent) {
    if sheet.cursor.editing is some(edited) {
      if event.key == "Escape" and edited.problem is none { entries.call_off() }
    } else if is_clearing(event) {
      take_over(event)
      pasting.clear_block(sheet)
    } else if is_typing(event) and sheet.cursor.cell is some(cell) {
      (row, column) = (sheet.table.records[cell.line], columns.at(cell.column))
      if not row.can_edit(column) {
        entries.refuse_key(row, column)
      } else if column == :product and sheet.cursor.begin() {
        // In a column with options, the grid would swap this key for an option's text.
        sheet.cursor.set_text(event.key)
        take_over(event)
      }
    }
  }

  fn hear_paste(event: ClipboardEvent) {
    if sheet.cursor.editing is not none { return }
    clipboard = event.clipboard_data else return
    event.prevent_default()
    event.stop_propagation()
    pasting.paste(sheet, clipboard.get_data("text/plain"))
  }

  // A finger has no keys to start an edit with, so for it one tap on a cell is enough.
  pub fn hear_press(event: PointerEvent) {
    if pointing.is_tap_on_cell(event) and sheet.cursor.editing is none { sheet.cursor.open() }
  }

  pub fn hear_leaving() {
    if sheet.cursor.editing?.problem is not none { entries.report() }
  }
}
