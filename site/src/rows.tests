import ./helpers { control, portion, run_of }

fn reading(value: Reading) -> Typed<Reading> { Typed<Reading> { value } }

test "an edit changes just its own field, even if the rest of its row is out of date" {
  stale = Row {
    ..at(run_of([portion(1, 9, dilution: 9)]), 0),
    name: "Other",
    weight: Typed<Weight> { value: 9 },
    volume: Typed<Volume> { value: 9 },
    calcium: reading(9),
    sodium: reading(9),
  }

  column = each(Column.name, :weight, :volume, :dilution, :iron, :calcium, :sodium)
  var tested = run_of([portion(1, 2)])
  before = at(tested, 0)
  store(edit tested, stale, [column])
  expect at(tested, 0) == match column {
    :name => Row { ..before, name: "Other" }
    :weight => Row { ..before, weight: Typed<Weight> { value: 9 } }
    :volume => Row { ..before, volume: Typed<Volume> { value: 9 } }
    :dilution => Row { ..before, dilution: Typed<Dilution> { value: 9 } }
    :iron => Row { ..before, iron: reading(9) }
    :calcium => Row { ..before, calcium: reading(9) }
    else => Row { ..before, sodium: reading(9) }
  }
}

test "a control can be renamed" {
  var tested = run_of([control(10), control(10)])
  store(edit tested, Row { ..at(tested, 1), name: " CRM 7 " }, [:name])
  expect all(tested).map(row => row.name) == ["QC", "CRM 7"]
}

test "an edit follows its vial if that has moved, and is dropped if it has gone" {
  var tested = run_of([portion(1, 2), portion(2, 3), portion(3, 4)])
  (gone, moved) =
    (Row { ..at(tested, 0), iron: reading(8) }, Row { ..at(tested, 1), iron: reading(9) })
  editing.remove_vial(edit tested, gone.id)
  for row in [moved, gone] { store(edit tested, row, [:iron]) }
  expect all(tested).map(row => row.iron?.value) == [some(9), some(4)]
}

test "the grid finds each column's cell in a row, by the column's name" {
  row = at(run_of([portion(1, 2)]), 0)
  for column in Column.all { expect fields.values(row).any(it => it.name == column.name) }
}
