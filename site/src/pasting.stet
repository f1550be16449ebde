// A paste on the bench sheet, from its text to its message.
import unicode
import extra/data_table/cells { Block }
import extra/data_table/clipboard_text
import extra/data_table/grid { Edit }
import widgets/toasts
import ./columns { Column }
import ./editing { is_same_name }
import ./lab
import ./product_names
import ./rows { Row }
import ./run { Product }
import ./sheet_grid { sheet_grid, store }

const nothing_changed = "Nothing was changed."

pub fn paste(sheet: sheet_grid, text: Str) {
  block = sheet.cursor.block else return
  before = copy sheet.table.records
  lines = lay(text, before, block)
  if misplaced_row(lines, lab.current.products) is some(why) {
    toasts.show("{why}, so nothing was changed.", kind: :error)
    sheet.line.say(nothing_changed)
    return
  }

  // The grid has its own message for a paste that doesn't fit, has a bad cell or changes nothing.
  edits = sheet.edits_for(text) else return
  if store(with_unchanged(edits, lines)) {
    sheet.line.say(report(lines, before, sheet.table.records))
  } else {
    sheet.line.say(nothing_changed)
  }
}

// The grid's own Delete would count cells that weren't kept. A paste of one cell fills the whole
// block, so a blank one does the same job, and gets a true count.
pub fn clear_block(sheet: sheet_grid) {
  one_blank_cell = "\n"
  paste(sheet, one_blank_cell)
}

// The text that lies over each of a row's cells. The grid reports only the cells that it changes,
// but those that it can't edit, or that stay the same, matter too.
data Line { row: Row, texts: Map<Column, Text> }

// Lays the text over the sheet as the grid does. It has no lines if it doesn't fit.
fn lay(text: Str, all_rows: [Row], selected: Block) -> List<Line> {
  laid = cells.paste(
    clipboard_text.read(text),
    List.filled_by(all_rows.size - selected.top, i => selected.top + i),
    Column.all.size - selected.left,
    selected.bottom - selected.top + 1,
    selected.right - selected.left + 1,
  ) else return []

  laid.map(it => {
    var texts = Map<Column, Text>()
    for i, given in it.texts { texts[columns.at(selected.left + i)] = given }
    Line { row: all_rows[it.row], texts }
  })
}

// It's none if the line doesn't reach that cell, or leaves it blank.
fn Line.given(self, column: Column) -> Text? {
  text = unicode.trim(try @texts.get(column))
  if text.is_empty() { none } else { Text(text) }
}

fn Line.gives(self, column: Column) -> Bool { @given(column) is not none }

fn Line.gives_reading(self) -> Bool {
  Column.all.any(it => it.nutrient() is not none and @gives(it))
}

fn Line.gives_number(self) -> Bool { Column.all.any(it => it.is_number and @gives(it)) }

// What's wrong with a paste whose rows are out of step with the sheet's. It's none if nothing is.
fn misplaced_row(lines: [Line], products: [Product]) -> Text? {
  if lines.first_where(it => it.puts_sample_on_control(products)) is some(line) {
    return "Vial {line.row.position + 1} is a control, {line.row.name}, but the paste gives it a sample's row"
  }

  lines.filter_map(it => it.mislabels_rerun(lines, products)).first()
}

// A control has no product, so a line that has one is a sample's. It does no harm unless it also
// has something that the control would take.
fn Line.puts_sample_on_control(self, products: [Product]) -> Bool {
  @row.kind == :control
    and @texts.get(:product) is some(product)
    and not product_names.called(product, products).is_empty()
    and (@gives(:name) or @gives_reading())
}

// A rerun's own code and product are those that the paste leaves its sample's first vial with.
fn Line.mislabels_rerun(self, lines: [Line], products: [Product]) -> Text? {
  if @row.kind != :rerun or not @gives_number() { return none }
  first: read Line? = lines.first_where(it => it.row.kind == :sample and it.row.name == @row.name)
  own_code = first?.given(:name) else @row.name
  own_product = first?.given(:product) else @row.product

  whose = "Vial {@row.position + 1} is {@row.name}'s rerun"
  if @given(:name) is some(code) and not is_same_name(code, own_code) {
    renamed: Text = if own_code == @row.name { "" } else { ", and would become {own_code}'s" }
    return "{whose}{renamed}, but the paste gives it {code}'s row"
  }

  if @given(:product) is some(product)
      and not product_names.agrees(product, own_product, products) {
    return "{whose}, but the paste gives it the product “{product}” in place of “{own_product}”"
  }

  none
}

// Adds the cells that were pasted just what they had, as though they'd been edited too. A rerun
// would otherwise follow its vial away from the number that it was given.
fn with_unchanged(edits: [Edit<Row>], pasted: [Line]) -> List<Edit<Row>> {
  var all = Map.of(edits, it => (it.after.id, it))
  for line in pasted {
    edit entry =
      all.get_or_insert(line.row.id, Edit { before: line.row, after: line.row, fields: [] })
    entry.fields += line.texts.keys()
      .filter(it => line.row.can_edit(it) and not entry.fields.has(it.name))
      .map(it => Text(it.name))
  }

  all.values()
}

// What to say of a paste that was taken. The grid's own count is of what it handed over, though a
// blank product isn't kept, a name is trimmed, and a change may carry over to a rerun.
fn report(pasted: [Line], before: [Row], after: [Row]) -> Text {
  changed =
    before.sum(was => Column.all.count(it => after[was.position].text_of(it) != was.text_of(it)))
  left_out = pasted.sum(line => {
    row = after[line.row.position]
    line.texts.count((column, text) => not row.can_edit(column) and not row.has(column, text))
  })

  count = "Changed {changed.with_noun("cell", "cells")}"
  if left_out == 0 {
    count
  } else {
    "{count}. {left_out.with_noun("cell", "cells")} can't be edited."
  }
}
