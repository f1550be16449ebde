// The bench sheet shows a run as flat rows, one for each vial. This file converts in both
// directions.
import fields
import time
import unicode
import extra/data_table/grid { Edit }
import ./columns { Column }
import ./editing
import ./nutrients { PerNutrient }
import ./product_names { Title }
import ./quantities { Dilution, Reading, Volume, Weight, plain }
import ./record { Correction, Filled }
import ./run { Run }
import ./typed { Typed }

pub type Kind = control | sample | rerun

// `new_day` is none unless the day changes at this vial. Each column has a field of its own name.
pub data Row {
  id: Int,
  position: Size,
  kind: Kind,
  new_day: time.Date?,
  wants: PerNutrient<Bool>,
  name: Filled,
  product: Title = "",
  product_name: Text = "Control",
  weight: Typed<Weight>? = none,
  volume: Typed<Volume>? = none,
  dilution: Typed<Dilution>? = none,
  iron: Typed<Reading>?,
  calcium: Typed<Reading>?,
  sodium: Typed<Reading>?,
}

pub Row is fields.Fields

pub fn all(run: Run) -> List<Row> {
  List.filled_by(run.vials.size, position => at(run, position))
}

pub fn at(run: Run, position: Size) -> Row {
  vial = run.vials[position]
  day_before = if position == 0 { run.date } else { run.day_at(position - 1) }
  row = Row {
    id: vial.id,
    position,
    kind: :control,
    new_day: if run.day_at(position) == day_before { none } else { run.day_at(position) },
    wants: nutrients.for_each(_ => true),
    name: run.name_at(position),
    iron: vial.readings.iron.map(value => Typed { value }),
    calcium: vial.readings.calcium.map(value => Typed { value }),
    sodium: vial.readings.sodium.map(value => Typed { value }),
  }

  portion = vial.portion() else return row
  is_rerun = run.vials[..position].any(other => other.portion()?.sample_id == portion.sample_id)
  Row {
    ..row,
    kind: if is_rerun { :rerun } else { :sample },
    wants: portion.wants,
    product: run.product_of(portion.sample_id).map(it => it.title()) else "",
    product_name: run.product_of(portion.sample_id)?.name else "",
    weight: portion.weight.map(value => Typed { value }),
    volume: portion.volume.map(value => Typed { value }),
    dilution: portion.dilution.map(value => Typed { value }),
  }
}

pub fn Row.readings(self) -> PerNutrient<Reading?> {
  PerNutrient { iron: @iron?.value, calcium: @calcium?.value, sodium: @sodium?.value }
}

// What a cell has, in full. It's none if the cell is blank.
pub fn Row.text_of(self, column: Column) -> Text? {
  match column {
    :name => @name
    :product => @product
    :weight => @weight.map(it => "{it}")
    :volume => @volume.map(it => plain(it.value))
    :dilution => @dilution.map(it => "×{plain(it.value)}")
    :iron | :calcium | :sodium => @readings().of(try column.nutrient()).map(it => plain(it))
  }
}

// Whether a cell has what this text says, however it's written.
pub fn Row.has(self, column: Column, text: Str) -> Bool {
  trimmed = unicode.trim(text)
  match column {
    :name | :product => @text_of(column) == trimmed
    :weight => says(trimmed, @weight)
    :volume => says(trimmed, @volume)
    :dilution => says(trimmed, @dilution)
    :iron => says(trimmed, @iron)
    :calcium => says(trimmed, @calcium)
    :sodium => says(trimmed, @sodium)
  }
}

fn says<T: FromText + Equal + Owned>(text: Str, number: T?) -> Bool {
  if number is none { text.is_empty() } else { T.read(text) == number }
}

// A rerun takes its name and its product from the sample's first vial.
pub fn Row.can_edit(self, column: Column) -> Bool {
  match column {
    :name => @kind != :rerun
    :product => @kind == :sample
    :weight | :volume | :dilution => @kind != :control
    :iron | :calcium | :sodium => column.nutrient() is some(nutrient) and @wants.of(nutrient)
  }
}

// Each cell that the record has a change to, as its vial's id and its column.
pub fn corrected_cells(corrections: [Correction]) -> Set<(Int, Column)> {
  var cells = Set<(Int, Column)>()
  for correction in corrections {
    for change in correction.changes {
      if change.subject is :vial(id, _, _)
          and change.difference is :altered(field, _, _)
          and columns.showing(field) is some(column) {
        _ = cells.add((id, column))
      }
    }
  }

  cells
}

// A rerun has a later id than the vial that it follows, wherever it has been moved. So what it's
// given comes after what it takes from that vial, and is compared with that.
pub fn store_all(edit run: Run, edits: [Edit<Row>]) {
  for it in edits.sorted_by(it => it.after.id) {
    store(edit run, it.after, it.fields.map(columns.named))
  }
}

// Takes just the columns that were edited, so that it can't undo a change to any other.
pub fn store(edit run: Run, row: Row, edited: [Column]) {
  position = editing.position_of(run, row.id) else return
  for nutrient in edited.filter_map(it => it.nutrient()) {
    run.vials[position].readings.of(nutrient) = row.readings().of(nutrient)
  }

  if edited.has(:name) and edit run.vials[position].contents is :control(control) {
    control.name = unicode.trim(row.name)
  }

  portion = run.vials[position].portion() else return
  weight = if edited.has(:weight) { row.weight?.value } else { portion.weight }
  volume = if edited.has(:volume) { row.volume?.value } else { portion.volume }
  dilution = if edited.has(:dilution) { row.dilution?.value } else { portion.dilution }
  editing.set_preparation(edit run, position, weight, volume, dilution)
  store_sample(edit run, portion.sample_id, row, edited)
}

fn store_sample(edit run: Run, sample_id: Int, row: Row, edited: [Column]) {
  product_id = product_names.chosen(row.product, run.products)?.id
  if edit run.samples.first_where(it => it.id == sample_id) is some(sample) {
    if edited.has(:name) { sample.code = unicode.trim(row.name) }
    if edited.has(:product) and product_id is some(id) { sample.product_id = id }
  }
}
