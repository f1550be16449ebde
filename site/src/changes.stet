// Lists what differs between two versions of a run. Names and values are copied as text, so a
// change reads the same whatever becomes of the run.
import ./nutrients { Nutrient }
import ./quantities { plain }
import ./run { Method, Product, Run, Vial }

// A vial's `number` counts from 1, as on the bench sheet.
pub type Subject =
  | run
  | method(Nutrient)
  | product(title: Text)
  | vial(id: Int, number: Int, name: Text)

pub type Field =
  | name
  | code
  | day
  | lowest
  | highest
  | tolerance
  | customer
  | serving
  | least(Nutrient)
  | most(Nutrient)
  | product
  | weight
  | volume
  | dilution
  | strength(Nutrient)
  | reading(Nutrient)
  | place

// A blank is the empty text.
pub data Entry { field: Field, value: Text }

pub type Difference =
  | altered(Field, from: Text, to: Text)
  | added(List<Entry>)
  | removed(List<Entry>)

pub data Change { subject: Subject, difference: Difference }

pub fn Change.is_to_vial(self, vial_id: Int) -> Bool {
  @subject is :vial(id, _, _) and id == vial_id
}

// Routine changes are the day's ordinary work: filling a blank on the bench sheet, adding a
// product, and anything that's done to a vial that's still unread.
pub data Found { change: Change, is_routine: Bool }

// When two neighbors swap places, only `dragged` can say which of them was moved.
pub fn between(before: Run, after: Run, dragged: Int?) -> List<Found> {
  var settings = alterations(:run, run_entries(before), run_entries(after))
  for nutrient in Nutrient.all {
    (was, now) = (before.methods.of(nutrient), after.methods.of(nutrient))
    settings.extend(alterations(:method(nutrient), method_entries(was), method_entries(now)))
  }

  settings.map(change => Found { change, is_routine: false })
    + to_products(before, after)
    + to_vials(before, after, dragged)
}

// Both lists have the same fields, in the same order.
fn alterations(subject: Subject, before: [Entry], after: [Entry]) -> List<Change> {
  var changes = List<Change>()
  for i, was in before {
    if was == after[i] { continue }
    changes.push(Change { subject, difference: :altered(was.field, was.value, after[i].value) })
  }

  changes
}

fn to_products(before: Run, after: Run) -> List<Found> {
  var changes = List<Change>()
  for was in before.products {
    subject = Subject.product(was.title())
    if after.product(was.id) is some(now) {
      changes.extend(alterations(subject, product_entries(was), product_entries(now)))
    } else {
      changes.push(Change { subject, difference: :removed(filled(product_entries(was))) })
    }
  }

  for now in after.products {
    if before.product(now.id) is not none { continue }
    difference = Difference.added(filled(product_entries(now)))
    changes.push(Change { subject: :product(now.title()), difference })
  }

  changes.map(change => Found { change, is_routine: change.difference is :added(_) })
}

fn to_vials(before: Run, after: Run, dragged: Int?) -> List<Found> {
  var found = List<Found>()
  positions = Map.of(List.filled_by(after.vials.size, it => it), it => (after.vials[it].id, it))
  for position, vial in before.vials {
    changes = if positions.get(vial.id) is some(now) {
      to_vial(before, position, after, now, is_dragged: dragged == vial.id)
    } else {
      difference = Difference.removed(filled(vial_entries(before, position)))
      [Change { subject: vial_subject(before, position), difference }]
    }

    for change in changes {
      is_filled_in = change.difference is :altered(_, from, _) and from.is_empty()
      found.push(Found { change, is_routine: is_unread(vial) or is_filled_in })
    }
  }

  earlier_ids = Set.of(before.vials.map(vial => vial.id))
  for position, vial in after.vials {
    if earlier_ids.has(vial.id) { continue }
    difference = Difference.added(filled(vial_entries(after, position)))
    change = Change { subject: vial_subject(after, position), difference }
    found.push(Found { change, is_routine: is_unread(vial) })
  }

  found
}

fn to_vial(before: Run, from: Size, after: Run, to: Size, is_dragged: Bool) -> List<Change> {
  subject = vial_subject(before, from)
  var changes = alterations(subject, vial_entries(before, from), vial_entries(after, to))

  // A vial that only follows the run's date, or its product's new name, hasn't itself been changed.
  changes.retain(change => match change.difference {
    :altered(:day, _, _) => before.vials[from].own_day != after.vials[to].own_day
    :altered(:product, _, _) => product_at(before, from)?.id != product_at(after, to)?.id
    else => true
  })

  if is_dragged and from != to {
    changes.push(Change { subject, difference: :altered(:place, "{from + 1}", "{to + 1}") })
  }

  changes
}

fn is_unread(vial: Vial) -> Bool { Nutrient.all.all(it => vial.readings.of(it) is none) }

fn vial_subject(run: Run, position: Size) -> Subject {
  :vial(run.vials[position].id, position + 1, run.name_at(position))
}

fn product_at(run: Run, position: Size) -> read Product? {
  run.product_of((try run.vials[position].portion()).sample_id)
}

fn entry(field: Field, value: Text?) -> Entry { Entry { field, value: value else "" } }

fn filled(entries: [Entry]) -> List<Entry> { entries.filter(it => not it.value.is_empty()) }

fn run_entries(run: Run) -> List<Entry> { [entry(:name, run.name), entry(:day, "{run.date}")] }

fn method_entries(method: Method) -> List<Entry> {
  [
    entry(:lowest, plain(method.lowest)),
    entry(:highest, plain(method.highest)),
    entry(:tolerance, plain(method.tolerance)),
  ]
}

fn product_entries(product: Product) -> List<Entry> {
  var entries: List<Entry> = [
    entry(:name, product.name),
    entry(:customer, product.customer),
    entry(:serving, plain(product.serving)),
  ]
  for nutrient in Nutrient.all {
    allowed = product.limits.of(nutrient)
    entries.push(entry(:least(nutrient), allowed.least.map(it => plain(it))))
    entries.push(entry(:most(nutrient), allowed.most.map(it => plain(it))))
  }

  entries
}

fn vial_entries(run: Run, position: Size) -> List<Entry> {
  vial = run.vials[position]
  var entries: List<Entry> = [
    entry(if vial.is_control() { :name } else { :code }, run.name_at(position)),
    entry(:day, "{run.day_at(position)}"),
  ]
  match vial.contents {
    :control(control) => {
      entries.extend(Nutrient.all.map(it => entry(:strength(it), plain(control.strengths.of(it)))))
    }
    :portion(portion) => {
      entries.push(entry(:product, product_at(run, position).map(it => it.title())))
      entries.push(entry(:weight, portion.weight.map(it => "{it}")))
      entries.push(entry(:volume, portion.volume.map(it => plain(it))))
      entries.push(entry(:dilution, portion.dilution.map(it => plain(it))))
    }
  }

  entries
    + Nutrient.all.map(it => entry(:reading(it), vial.readings.of(it).map(value => plain(value))))
}

pub fn Subject.text(self) -> Text {
  match self {
    :run => "The run"
    :method(nutrient) => "Method for {nutrient.name}"
    :product(title) => title
    :vial(_, number, name) => "Vial {number}, {name}"
  }
}

pub fn Field.label(self) -> Text {
  match self {
    :name => "Name"
    :code => "Code"
    :day => "Day"
    :lowest => "Lowest measurable reading (mg/L)"
    :highest => "Highest measurable reading (mg/L)"
    :tolerance => "Control tolerance (±%)"
    :customer => "Customer"
    :serving => "Serving (g)"
    :least(nutrient) => "Minimum {nutrient.name} (mg)"
    :most(nutrient) => "Maximum {nutrient.name} (mg)"
    :product => "Product"
    :weight => "Weight (g)"
    :volume => "Volume (mL)"
    :dilution => "Dilution"
    :strength(nutrient) => "Known {nutrient.name} (mg/L)"
    :reading(nutrient) => "{nutrient.label} (mg/L)"
    :place => "Place in the run"
  }
}

// What was changed, its old value and its new one. A vial or a product that comes or goes has all
// its entries as one value.
pub fn Difference.cells(self) -> (Text, Text, Text) {
  match self {
    :altered(field, from, to) => (field.label(), from, to)
    :added(entries) => ("Added", "", listed(entries))
    :removed(entries) => ("Removed", listed(entries), "")
  }
}

fn listed(entries: [Entry]) -> Text {
  entries.map(it => "{it.field.label()} {it.value}").join("; ")
}
