import ./editing
import ./example
import ./helpers { january }
import ./limits { Limits }

fn lines(before: Run, after: Run, dragged: Int? = none) -> List<Text> {
  between(before, after, dragged).map(it => {
    (what, from, to) = it.change.difference.cells()
    "{it.change.subject.text()}|{what}|{from}|{to}{if it.is_routine { " (routine)" } else { "" }}"
  })
}

fn changed(take run: Run, change: fn(edit Run)) -> Run {
  change(edit run)
  run
}

fn from_example(change: fn(edit Run)) -> List<Text> {
  lines(example.cereals(), changed(example.cereals(), change))
}

// Vials count from 1, as they do on the page.
fn id_of(vial: Int) -> Int { example.cereals().vials[vial - 1].id }

test "each of a vial's entries is listed with its old and new values, under its old name" {
  expect from_example(run => {
    run.samples[2].code = "IC-193"
    run.samples[2].product_id = run.products[0].id
    editing.set_preparation(edit run, 3, 0.5, 100, 2.5)
    run.vials[3].readings = nutrients.PerNutrient { iron: none, calcium: -0.05, sodium: 2.3 }
  })
    == [
      "Vial 4, IC-103|Code|IC-103|IC-193",
      "Vial 4, IC-103|Product|Multigrain, Little Acorn|Rice cereal, Meadowlark Foods",
      "Vial 4, IC-103|Weight (g)|0.5003|0.5000",
      "Vial 4, IC-103|Volume (mL)|50|100",
      "Vial 4, IC-103|Dilution|5|2.5",
      "Vial 4, IC-103|Iron (mg/L)|0.437|",
      "Vial 4, IC-103|Calcium (mg/L)|11.35|-0.05",
      "Vial 4, IC-103|Sodium (mg/L)|2.4018|2.3",
    ]
  strengths = nutrients.PerNutrient<quantities.Strength> { iron: 1, calcium: 9, sodium: 5 }
  expect from_example(run => editing.set_strengths(edit run, id_of(8), strengths))
    == ["Vial 8, QC-3|Known calcium (mg/L)|10|9"]
  expect from_example(run => editing.correct_day(edit run, id_of(12), january(9)))
    == ["Vial 12, IC-108|Day|2027-01-08|2027-01-09", "Vial 13, QC-5|Day|2027-01-08|2027-01-09"]
}

test "a change to the run, a method or a product is listed once, and not for each vial" {
  expect from_example(run => {
    (run.name, run.date) = ("Friday", january(7))
    run.methods.calcium = Method { lowest: 0.2, highest: 30, tolerance: 15 }
    edit product = run.products[2]
    (product.name, product.customer, product.serving) = ("Mixed", "Big Oak", 24.5)
    product.limits.sodium = Limits { least: 1, most: 31 }
  })
    == [
      "The run|Name|Example: infant cereals|Friday",
      "The run|Day|2027-01-08|2027-01-07",
      "Method for calcium|Lowest measurable reading (mg/L)|0.1|0.2",
      "Method for calcium|Highest measurable reading (mg/L)|25|30",
      "Method for calcium|Control tolerance (±%)|10|15",
      "Multigrain, Little Acorn|Name|Multigrain|Mixed",
      "Multigrain, Little Acorn|Customer|Little Acorn|Big Oak",
      "Multigrain, Little Acorn|Serving (g)|25|24.5",
      "Multigrain, Little Acorn|Minimum sodium (mg)||1",
      "Multigrain, Little Acorn|Maximum sodium (mg)|30|31",
    ]
}

test "a vial that goes, or comes back, has all its entries, and the others haven't moved" {
  without = changed(example.cereals(), run => editing.remove_vial(edit run, id_of(4)))
  entries = "Code IC-103; Day 2027-01-08; Product Multigrain, Little Acorn; Weight (g) 0.5003; Volume (mL) 50; Dilution 5; Iron (mg/L) 0.437; Calcium (mg/L) 11.35; Sodium (mg/L) 2.4018"
  expect lines(example.cereals(), without) == ["Vial 4, IC-103|Removed|{entries}|"]
  expect lines(without, example.cereals()) == ["Vial 4, IC-103|Added||{entries}"]
}

test "adding a product is routine, but removing one isn't" {
  product = Product { ..example.cereals().products[2], id: 0, name: "Barley" }
  longer = changed(example.cereals(), run => editing.save_product(edit run, product) catch _ {})
  entries = "Name Barley; Customer Little Acorn; Serving (g) 25; Minimum iron (mg) 3; Maximum iron (mg) 7; Minimum calcium (mg) 100; Maximum sodium (mg) 30"
  expect lines(example.cereals(), longer) == ["Barley, Little Acorn|Added||{entries} (routine)"]
  expect lines(longer, example.cereals()) == ["Barley, Little Acorn|Removed|{entries}|"]
}

test "filling a blank is routine, even in a vial that has been read" {
  blank = changed(example.cereals(), run => run.vials[3].readings.iron = none)
  expect lines(blank, example.cereals()) == ["Vial 4, IC-103|Iron (mg/L)||0.437 (routine)"]
}

test "all that's done to an unread vial is routine, along with its first readings" {
  added = changed(example.cereals(), run => _ = editing.add_sample(edit run))
  expect lines(example.cereals(), added).map(it => it.ends_with("(routine)")) == [true]
  expect lines(added, example.cereals()).map(it => it.ends_with("(routine)")) == [true]
  read = changed(added, run => (run.samples[8].code, run.vials[13].readings.iron) = ("LOT 7", 1))
  expect lines(added, read)
    == ["Vial 14, IC-109|Code|IC-109|LOT 7 (routine)", "Vial 14, IC-109|Iron (mg/L)||1 (routine)"]
  expect lines(read, added) == ["Vial 14, LOT 7|Code|LOT 7|IC-109", "Vial 14, LOT 7|Iron (mg/L)|1|"]
}

test "when a read vial and an unread one swap places, it matters which was dragged" {
  added = changed(example.cereals(), run => _ = editing.add_control(edit run))
  swapped = changed(added, run => run.vials.swap(12, 13))
  expect lines(added, swapped, dragged: added.vials[12].id)
    == ["Vial 13, QC-5|Place in the run|13|14"]
  expect lines(added, swapped, dragged: added.vials[13].id)
    == ["Vial 14, QC-6|Place in the run|14|13 (routine)"]
}

test "a correction that carries over to a rerun is listed for both vials" {
  queued = changed(example.cereals(), run => _ = editing.queue_reruns(edit run, january(11)))
  read = changed(queued, run => run.vials[14].readings.calcium = 12.9)
  expect lines(read, changed(read, run => editing.set_preparation(edit run, 5, 0.5, 50, 5)))
    == ["Vial 6, IC-104|Weight (g)|0.5021|0.5000", "Vial 15, IC-104|Weight (g)|0.5021|0.5000"]
}
