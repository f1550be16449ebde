// A paste as it was given. The grid reports only the cells that it changes, which isn't enough: a
// rerun that's given the number that it had mustn't follow its vial to another.
import extra/data_table/cells { Block }
import extra/data_table/clipboard_text
import extra/data_table/grid { Edit }
import ./rows { Row }

// The text that lies over each of a row's cells, by its field.
pub data Line { row: Row, texts: Map<Text, Text> }

// Lays the text over the sheet as the grid does. It has no lines if it doesn't fit.
pub fn lay(text: Str, sheet: [Row], fields: [Text], selected: Block) -> List<Line> {
  laid = cells.paste(
    clipboard_text.read(text),
    List.filled_by(sheet.size - selected.top, i => selected.top + i),
    fields.size - selected.left,
    selected.bottom - selected.top + 1,
    selected.right - selected.left + 1,
  ) else return []

  laid.map(it => {
    var texts = Map<Text, Text>()
    for i, given in it.texts { texts[fields[selected.left + i]] = given }
    Line { row: sheet[it.row], texts }
  })
}

// Adds the cells that were pasted just what they had, as though they'd been edited too.
pub fn with_unchanged(edits: [Edit<Row>], pasted: [Line]) -> List<Edit<Row>> {
  var all = Map.of(edits, it => (it.after.id, it))
  for line in pasted {
    edit entry =
      all.get_or_insert(line.row.id, Edit { before: line.row, after: line.row, fields: [] })
    entry.fields += line.texts.keys()
      .filter(it => line.row.can_edit(it) and not entry.fields.has(it))
  }

  all.values()
}
