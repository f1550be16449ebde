// The bench sheet's columns, in their order.
import extra/data_table { Width }
import ./changes { Field }
import ./nutrients { Nutrient }
import ./quantities { Reading, Volume, Weight }
import ./typed { places }

// The grid knows a column by its name, which has to be that of a field of rows.Row. `noun` is what
// a notice calls it, and `field` is what the record of corrections does.
pub table Column | heading: Str | noun: Str  | width: Width? | is_number: Bool | field: Field {
  name           | "Vial"       | "name"     | 156           | false           | :name
  product        | "Product"    | "product"  | none          | false           | :product
  weight         | "Weight g"   | "weight"   | 80            | true            | :weight
  volume         | "Volume mL"  | "volume"   | 92            | true            | :volume
  dilution       | "Dilution"   | "dilution" | 72            | true            | :dilution
  iron           | "Fe mg/L"    | "iron"     | 92            | true            | :reading(:iron)
  calcium        | "Ca mg/L"    | "calcium"  | 92            | true            | :reading(:calcium)
  sodium         | "Na mg/L"    | "sodium"   | 92            | true            | :reading(:sodium)
}

// The column that the grid means by this name.
pub fn named(name: Str) -> Column {
  Column.from_name(name) else panic("only a column's own name is ever given out")
}

// The column at this place in the grid, which counts from 0.
pub fn at(place: Size) -> Column { Column.all[place] }

pub fn Column.place(self) -> Size { Int(self) }

// The column that shows what the record calls `field`. A sample's code is its vial's name.
pub fn showing(field: Field) -> Column? {
  if field == :code { :name } else { Column.all.first_where(it => it.field == field) }
}

// It's none unless the column holds readings.
pub fn Column.nutrient(self) -> Nutrient? {
  if @field is :reading(nutrient) { nutrient } else { none }
}

// What's said above the sheet while one of the column's cells is open.
pub fn Column.hint(self) -> Text? {
  match self {
    :name => none
    :product => "Type its name, or choose from the list."
    :weight => "The dry cereal that was weighed, to {places<Weight>()}."
    :volume => "The volume that it was made up to, to {places<Volume>()}."
    :dilution => "The total dilution after that, as a number. 1 is undiluted."
    :iron | :calcium | :sodium => "Up to {places<Reading>()}. Enter 0 for “not detected”."
  }
}
