// Compares what the analyst reads with a plain model, which is written from the brief and calls
// none of the rules. Each nutrient has its own range, strength and limits, so a mix-up shows.
import ./limits { Limits }
import ./nutrients { PerNutrient }
import ./quantities { Reading }
import ./helpers { january, run_of }
import ./rerun_rows
import ./run { Control, Method, Portion, Vial }

// Most are usual, so that whole samples are often complete.
type Odd = unread | far_negative | under_range | low | high | over_range
type Levels = all_usual | one(Nutrient, Odd) | all_but(Nutrient, Odd)
type Code = s1 | s2
type Step = good_control | control(Levels) | sample(Code, Levels) | rerun(Code, Nutrient, Odd?)
type Steps = List<Step> where it.size <= 10

// The vials from one position up to another were read on a later day.
type Place = Int where 0 <= it <= 12
data Later { from: Place, to: Place }

fn Later.has(self, position: Int) -> Bool { @from <= position < @to }

// A usual reading is spot on for a control, and within the limits for a sample. Each mg/L is 2 mg a
// serving. Sodium has no minimum, and calcium's is under its less-than.
table usual(nutrient: Nutrient) -> Reading {
  :iron    => 1
  :calcium => 100
  :sodium  => 10
}

const methods = PerNutrient<Method> {
  iron: Method { lowest: 0.1, highest: 3, tolerance: 10 },
  calcium: Method { lowest: 10, highest: 300, tolerance: 10 },
  sodium: Method { lowest: 1, highest: 30, tolerance: 10 },
}

const allowed = PerNutrient<Limits> {
  iron: Limits { least: 1.5, most: 3 },
  calcium: Limits { least: 5, most: 300 },
  sodium: Limits { most: 30 },
}

// The amount and the verdict between two good controls, worked out by hand.
table by_hand(nutrient: Nutrient, odd: Odd?) -> Str {
  :iron    | none               => "2.00|Within limits"
  :iron    | some(:low)         => "1.00|Below minimum"
  :iron    | some(:high)        => "4.00|Above maximum"
  :iron    | some(:under_range) => "< 0.200|Below minimum"
  :calcium | none               => "200|Within limits"
  :calcium | some(:low)         => "100|Within limits"
  :calcium | some(:high)        => "400|Above maximum"
  :sodium  | none               => "20.0|Within limits"
  :sodium  | some(:low)         => "10.0|Within limits"
  :sodium  | some(:high)        => "40.0|Above maximum"
  :sodium  | some(:under_range) => "< 2.00|Within limits"
  _        | some(:unread)      => "|Waiting"
  _        | _                  => "|Needs a rerun"
}

const again = "|Needs a rerun"
const waiting = "|Waiting"

fn oddity(step: Step, nutrient: Nutrient) -> Odd? {
  match step {
    :control(:one(it, odd)) | :sample(_, :one(it, odd)) if it == nutrient => odd
    :control(:all_but(it, odd)) | :sample(_, :all_but(it, odd)) if it != nutrient => odd
    :rerun(_, _, odd) => odd
    else => none
  }
}

fn is_control(step: Step) -> Bool { step is :good_control | :control(_) }

fn is_for(step: Step, code: Code, nutrient: Nutrient) -> Bool {
  match step {
    :sample(it, _) => it == code
    :rerun(it, wanted, _) => it == code and wanted == nutrient
    else => false
  }
}

fn vial_for(step: Step) -> Vial {
  readings: PerNutrient<Reading?> = nutrients.for_each(it => match oddity(step, it) {
    none => some(usual(it))
    some(:unread) => none
    some(:far_negative) => Reading.of(usual(it) * -1)
    some(:under_range) => Reading.of(-0.01)
    some(:low) => Reading.of(quantities.FineMgPerLitre.units(usual(it).units / 2))
    some(:high) => Reading.of(usual(it) * 2)
    some(:over_range) => Reading.of(usual(it) * 4)
  })

  match step {
    :good_control | :control(_) => {
      strengths = PerNutrient<quantities.Strength> { iron: 1, calcium: 100, sodium: 10 }
      Vial { id: 0, contents: :control(Control { name: "QC", strengths }), readings }
    }
    :sample(code, _) | :rerun(code, _, _) => {
      wants = nutrients.for_each(it => is_for(step, code, it))
      portion = Portion { sample_id: Int(code) + 1, weight: 0.5, volume: 50, dilution: 1, wants }
      Vial { id: 0, contents: :portion(portion), readings }
    }
  }
}

fn run_from(steps: [Step], later: Later) -> Run {
  var made = run_of(steps.map(vial_for))
  for position in 0..steps.size {
    if later.has(position) { made.vials[position].own_day = january(11) }
  }

  made.methods = methods
  made.products[0].limits = allowed
  made
}

fn model_at(steps: [Step], later: Later, position: Size, nutrient: Nutrient) -> Str {
  before = steps[..position].find_last_where(is_control) else return again
  after = steps[position..].find_where(is_control).map(it => position + it)
  if [before, after else position].any(it => later.has(it) != later.has(position)) { return again }
  checks = [
    oddity(steps[before], nutrient),
    if after is some(it) { oddity(steps[it], nutrient) } else { :unread },
  ]
  if checks.any(it => it is some(odd) and odd != :unread) { return again }
  own = by_hand(nutrient, oddity(steps[position], nutrient))
  if own != again and checks.has(:unread) { waiting } else { own }
}

fn model(steps: [Step], later: Later, code: Code, nutrient: Nutrient) -> Text {
  var answers = List<Text>()
  for position, step in steps {
    if is_for(step, code, nutrient) { answers.push(model_at(steps, later, position, nutrient)) }
  }

  failures = answers.filter(it => it.ends_with("minimum") or it.ends_with("maximum"))
  (failures + answers.filter(it => it != again)).first() else again
}

test "the download, the standings and the rerun list agree with a plain model" (
  middle: Steps,
  later: Later,
) {
  (first, last): (List<Step>, List<Step>) = each(([:good_control], [:good_control]), ([], []))
  steps = first + middle + last
  tested = run_from(steps, later)
  lines = csv.rows(as_csv(tested), ',')
  listed = rerun_rows.all(tested)

  for row in rows(tested) {
    code = Code.from_name(row.code.lower_ascii()) else panic("samples are named S1 and S2")
    answers = Nutrient.all.map(it => model(steps, later, code, it))
    expect lines
        .filter(cells => cells[0] == row.code)
        .map(cells => "{cells[3]} {cells[4]}|{cells[6]}")
      == Nutrient.all.map(it => "{it.label} {answers[Int(it)]}")

    for nutrient in Nutrient.all {
      answer = answers[Int(nutrient)]
      on_list = listed.filter(it => it.sample_code == row.code and it.nutrients.has(nutrient))
      expect on_list.map(it => if it.is_waiting { waiting } else { again })
        == if answer.starts_with("|") { [answer] } else { [] }
    }

    expect row.standing
      == if answers.has(again) {
        Standing.needs_rerun
      } else if answers.has(waiting) {
        :waiting
      } else if answers.all(it => it.ends_with("Within limits")) {
        :conforms
      } else {
        :does_not_conform
      }
  }
}
