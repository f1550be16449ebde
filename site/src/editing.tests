import extra/data_table/grid
import ./certificate
import ./example
import ./helpers { control, day, january, portion, run_of }
import ./rows
import ./typed { Typed }

fn names(tested: Run) -> Text {
  List.filled_by(tested.vials.size, i => tested.name_at(i)).join(" ")
}

test "a new run opens and closes with a control" {
  expect names(lay_out(run_of([]), "R", day(), 5, 2)) == "QC-1 S-1 S-2 QC-2 S-3 S-4 QC-3 S-5 QC-4"
  expect names(lay_out(run_of([]), "R", day(), 2, 2)) == "QC-1 S-1 S-2 QC-2"
}

test "names count on, past any that are taken" {
  expect next_name([], "S-1") == "S-1"
  expect next_name(["IC-009"], "S-1") == "IC-010"
  expect next_name(["ic-100", "IC-099"], "S-1") == "IC-101"
  expect next_name(["Purée"], "S-1") == "Purée-2"
  expect next_name(["99999999999999999999"], "S-1") == "99999999999999999999-2"
}

test "a vial can be added after another" {
  var tested = run_of([control(10), portion(1, 2), control(10)])
  add_sample(edit tested, after: tested.vials[0].id)
  expect names(tested) == "QC S2 S1 QC"
}

test "a sample goes with its last vial" {
  var tested = run_of([portion(1, 2), portion(1, 2)])
  remove_vial(edit tested, tested.vials[0].id)
  expect tested.samples.size == 1
  remove_vial(edit tested, tested.vials[0].id)
  expect tested.samples.is_empty()
}

test "two samples can't share a code" {
  var tested = run_of([portion(1, 2), portion(2, 2)])
  check_codes(tested)
  tested.samples[1].code = "s1"
  expect check_codes(tested) fails :code_taken("s1")
}

test "a product stays while a sample needs it, and so does the last one" {
  var (used, unused) = (run_of([portion(1, 2)]), run_of([]))
  expect remove_product(edit used, 100) fails :product_in_use
  expect remove_product(edit unused, 100) fails :last_product
}

test "reruns are queued once, between new controls" {
  var tested = run_of(List.filled_by(6, i => portion(i + 1, 2)) + [control(10)])
  expect queue_reruns(edit tested, day()) == 6
  expect names(tested) == "S1 S2 S3 S4 S5 S6 QC QC-2 S1 S2 S3 S4 S5 QC-3 S6 QC-4"
  expect queue_reruns(edit tested, day()) == 0
}

// The day of the month of each vial.
fn days(tested: Run) -> Text {
  List.filled_by(tested.vials.size, i => "{tested.day_at(i).day}").join(" ")
}

test "reruns and their controls have the day that's given, and the rest follow the run's date" {
  var tested = run_of([control(10), portion(1, 2), control(8)])
  queue_reruns(edit tested, january(11))
  expect days(tested) == "8 8 8 11 11 11"
  tested.date = january(7)
  expect days(tested) == "7 7 7 11 11 11"
}

test "an added vial takes the day of the one before it, or else the run's date" {
  var tested = run_of([])
  add_sample(edit tested)
  queue_reruns(edit tested, january(11))
  add_control(edit tested, after: tested.vials[0].id)
  add_sample(edit tested, after: tested.vials[2].id)
  add_control(edit tested)
  tested.date = january(7)
  expect days(tested) == "7 7 11 11 11 11 11"
  expect days(lay_out(tested, "R", january(20), 1, 1)) == "20 20 20"
}

type Day = unset | eighth | ninth | tenth
type Days = List<Day> where 1 <= it.size <= 8

fn date_of(given: Day) -> time.Date { january(max(8, 7 + Int(given))) }

test "a corrected day reaches just the vials straight after it that had the same day" (
  given: Days,
  pick: u8,
  corrected: Day,
) {
  before = run_of(given.map(it => Vial {
    ..control(10),
    own_day: if it == :unset { none } else { date_of(it) },
  }))

  first = pick % given.size
  var expected = copy before
  for position in first..given.size {
    had = date_of(given[position])
    if had != date_of(given[first]) or had == date_of(corrected) { break }
    expected.vials[position].own_day = date_of(corrected)
  }

  var tested = copy before
  correct_day(edit tested, before.vials[first].id, date_of(corrected))
  expect tested == expected
}

type Step = good | bad | sample | over_range

test "once its reruns are read well, every sample has a certificate" (steps: List<Step>) {
  vials = List.filled_by(steps.size, i => match steps[i] {
    :good => control(10)
    :bad => control(8)
    :sample => portion(i, 2)
    :over_range => portion(i, 50)
  })

  var tested = run_of(vials + [control(10)])
  certified = certificate.all(tested)
  queue_reruns(edit tested, day())
  for edit vial in tested.vials[vials.size + 1..] { vial.readings = nutrients.for_each(_ => 10) }

  in_the_end = certificate.all(tested)
  expect in_the_end.size == tested.samples.size
  expect certified.all(it => in_the_end.has(it))
}

test "new controls have the strengths of the last one, in this run or the next" {
  var tested = run_of([control(10), control(10)])
  strengths = PerNutrient<Strength> { iron: 2, calcium: 3, sodium: 4 }
  set_strengths(edit tested, tested.vials[1].id, strengths)
  next = lay_out(tested, "R", day(), 1, 1)
  add_control(edit tested)
  for vial in [tested.vials[2], next.vials[0], next.vials[2]] {
    expect vial.control()?.strengths == strengths
  }
}

test "a corrected weight and volume reach a rerun of a rerun" {
  var tested = run_of([control(10), portion(1, 2), control(8)])
  queue_reruns(edit tested, day())
  tested.vials[5].readings.iron = 8
  queue_reruns(edit tested, day())
  set_preparation(edit tested, 1, 0.6, 25, 1)
  expect tested.vials.filter_map(vial => vial.portion()).map(it => (it.weight, it.volume))
    == List.filled(3, (some(0.6), some(25)))
}

type Change =
  | new_sample(after: u8)
  | new_control(after: u8)
  | new_product
  | drop_vial(u8)
  | drop_product(u8)
  | spoil_and_rerun(u8)
  | next_run

type Changes = List<Change> where it.size <= 12

fn make(edit tested: Run, change: Change) {
  vial_ids = tested.vials.map(vial => vial.id) + [0]  // No vial has the last of these.
  match change {
    :new_sample(pick) => add_sample(edit tested, after: vial_ids[pick % vial_ids.size])
    :new_control(pick) => add_control(edit tested, after: vial_ids[pick % vial_ids.size])
    :new_product =>
      save_product(edit tested, Product { ..tested.products[0], id: 0, name: "P{tested.next_id}" })
    :drop_vial(pick) => remove_vial(edit tested, vial_ids[pick % vial_ids.size])
    :drop_product(pick) => {
      remove_product(edit tested, tested.products[pick % tested.products.size].id) catch _ {}
    }
    :spoil_and_rerun(pick) => {
      if pick < tested.vials.size { tested.vials[pick].readings.iron = 1000 }
      queue_reruns(edit tested, day())
    }
    :next_run => tested = lay_out(tested, "R", day(), 2, 2)
  }
}

// The rules find a sample and its product by id, and the register finds a sample by its code.
test "no edits leave two things with one id, or a sample without its product or a vial" (
  changes: Changes,
) {
  var tested = example.cereals()
  for change in changes {
    make(edit tested, change)
    ids = tested.vials.map(it => it.id)
      + tested.samples.map(it => it.id)
      + tested.products.map(it => it.id)
    expect Set.of(ids).size == ids.size
    expect check_codes(tested) succeeds
    expect tested.samples.all(sample => tested.product_of(sample.id) is not none)
    held = tested.vials.filter_map(vial => vial.portion()?.sample_id)
    expect Set.of(held) == Set.of(tested.samples.map(it => it.id))
  }
}

// What the analyst did at the bench. A vial has only what was entered for it, and takes the rest
// from the vial that it was a rerun of, even if that has been removed from the sheet.
data Made { rerun_of: Int? = none, weight: Weight? = none, dilution: Dilution? = none }

fn true_weight(bench: Map<Int, Made>, id: Int) -> Weight? {
  bench[id].weight else return true_weight(bench, try bench[id].rerun_of)
}

fn true_dilution(bench: Map<Int, Made>, id: Int) -> Dilution? {
  bench[id].dilution else return true_dilution(bench, try bench[id].rerun_of)
}

type Which = first | second | third | last
type Times = one | two | four

// Each line of a paste may have a weight and a dilution, for the next of the vials.
type Lines = List<(Times?, Times?)> where it.size <= 4

type Deed =
  | read_again
  | dilute
  | reweigh(Which, Times)
  | redilute(Which, Times)
  | paste(Lines)
  | discard(Which)

type Deeds = List<Deed> where it.size <= 12

fn portion_rows(tested: Run) -> List<rows.Row> {
  rows.all(tested).filter(row => row.kind != :control)
}

fn row_for(tested: Run, which: Which) -> rows.Row {
  all = portion_rows(tested)
  all[if which == :last { all.size - 1 } else { min(Int(which), all.size - 1) }]
}

table factor(times: Times) -> Dilution {
  :one  => 1
  :two  => 2
  :four => 4
}

table grams(times: Times) -> Weight {
  :one  => 1
  :two  => 2
  :four => 4
}

test "whatever is corrected or removed, each rerun has the preparation of what it reads again" (
  deeds: Deeds,
) {
  var tested = run_of([control(10), portion(1, 2), control(10)])
  var bench = Map.of(portion_rows(tested), row => (row.id, Made { weight: 0.5, dilution: 1 }))
  for deed in [Deed.read_again] + deeds {
    match deed {
      :read_again | :dilute => {
        // Every control fails. A reading of 30 needs twice the dilution, too.
        source = row_for(tested, :last)
        for edit vial in tested.vials {
          vial.readings = nutrients.for_each(_ => if deed == :dilute { 30 } else { 2 })
        }

        expect queue_reruns(edit tested, day()) == 1
        dilution = if deed == :dilute { source.dilution.map(it => it.value * 2) } else { none }
        bench[row_for(tested, :last).id] = Made { rerun_of: source.id, dilution }
      }
      :reweigh(which, times) => {
        row = row_for(tested, which)
        weight = Typed<Weight> { value: grams(times) }
        rows.store(edit tested, rows.Row { ..row, weight }, [:weight])
        if row.weight != weight {
          bench[row.id] = Made { weight: grams(times), dilution: row.dilution?.value }
        }
      }
      :redilute(which, times) => {
        row = row_for(tested, which)
        dilution = Typed<Dilution> { value: factor(times) }
        rows.store(edit tested, rows.Row { ..row, dilution }, [:dilution])
        if row.dilution != dilution { bench[row.id].dilution = factor(times) }
      }
      :paste(lines) => {
        var edits = List<grid.Edit<rows.Row>>()
        for i, row in portion_rows(tested) {
          (weight, dilution) = lines.get(i) else break
          var pasted = grid.Edit { before: row, after: row, fields: [] }
          if weight is some(times) {
            pasted.after.weight = Typed<Weight> { value: grams(times) }
            pasted.fields.push("weight")
            if true_weight(bench, row.id) != grams(times) {
              bench[row.id] = Made { weight: grams(times), dilution: true_dilution(bench, row.id) }
            }
          }

          if dilution is some(times) {
            pasted.after.dilution = Typed<Dilution> { value: factor(times) }
            pasted.fields.push("dilution")
            if true_dilution(bench, row.id) != factor(times) {
              bench[row.id].dilution = factor(times)
            }
          }

          edits.push(pasted)
        }

        rows.store_all(edit tested, edits.reversed())
      }
      :discard(which) => if portion_rows(tested).size > 1 {
        remove_vial(edit tested, row_for(tested, which).id)
      }
    }

    for row in portion_rows(tested) {
      expect (row.weight?.value, row.dilution?.value)
        == (true_weight(bench, row.id), true_dilution(bench, row.id))
    }
  }
}
