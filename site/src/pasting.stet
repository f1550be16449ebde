// A paste as it was given. The grid reports only the cells that it changes, but those that it
// can't edit, or that stay the same, matter too.
import unicode
import extra/data_table/cells { Block }
import extra/data_table/clipboard_text
import extra/data_table/grid { Edit }
import ./nutrients { Nutrient }
import ./rows { Row }
import ./run { Product }

// The text that lies over each of a row's cells, by its field.
pub data Line { row: Row, texts: Map<Text, Text> }

// Lays the text over the sheet as the grid does. It has no lines if it doesn't fit.
pub fn lay(text: Str, sheet: [Row], fields: [Text], selected: Block) -> List<Line> {
  laid = cells.paste(
    clipboard_text.read(text),
    List.filled_by(sheet.size - selected.top, i => selected.top + i),
    fields.size - selected.left,
    selected.bottom - selected.top + 1,
    selected.right - selected.left + 1,
  ) else return []

  laid.map(it => {
    var texts = Map<Text, Text>()
    for i, given in it.texts { texts[fields[selected.left + i]] = given }
    Line { row: sheet[it.row], texts }
  })
}

fn Line.gives(self, field: Str) -> Bool {
  @texts.get(field) is some(text) and not unicode.trim(text).is_empty()
}

// A control has no product, so a line that has one is a sample's. It does no harm unless it also
// has something that the control would take.
pub fn Line.puts_sample_on_control(self, products: [Product]) -> Bool {
  @row.kind == :control
    and @texts.get("product") is some(product)
    and not rows.products_called(product, products).is_empty()
    and (@gives("name") or Nutrient.all.any(it => @gives(it.name)))
}

// Adds the cells that were pasted just what they had, as though they'd been edited too. A rerun
// would otherwise follow its vial away from the number that it was given.
pub fn with_unchanged(edits: [Edit<Row>], pasted: [Line]) -> List<Edit<Row>> {
  var all = Map.of(edits, it => (it.after.id, it))
  for line in pasted {
    edit entry =
      all.get_or_insert(line.row.id, Edit { before: line.row, after: line.row, fields: [] })
    entry.fields += line.texts.keys()
      .filter(it => line.row.can_edit(it) and not entry.fields.has(it))
  }

  all.values()
}
