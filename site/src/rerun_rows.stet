// The rerun list as it's read at the bench. A sample's nutrients share a row if the same thing is
// wrong with them.
import fields
import ./nutrients { Nutrient }
import ./quantities { plain }
import ./reruns { Item }
import ./run { Run }
import ./wording

pub data Row {
  sample_code: Text,
  vial_id: Int?,
  nutrients: List<Nutrient>,
  is_waiting: Bool,
  why: Text,
  what_to_do: Text,
}

pub Row is fields.Fields

pub fn Row.id(self) -> Text { "{@sample_code} {@nutrients[0].name}" }

// What has to be measured again comes before what only has to be entered.
pub fn all(run: Run) -> List<Row> {
  var rows = List<Row>()
  for item in reruns.all(run) {
    row = row_for(run, item)
    if edit rows.last_where(other => is_alike(other, row)) is some(other) {
      other.nutrients.push(item.nutrient)
    } else {
      rows.push(row)
    }
  }

  rows.sort_by(row => row.is_waiting)
  rows
}

fn is_alike(a: Row, b: Row) -> Bool {
  a.vial_id == b.vial_id
    and a.sample_code == b.sample_code
    and a.why == b.why
    and a.what_to_do == b.what_to_do
}

fn row_for(run: Run, item: Item) -> Row {
  remedy = reruns.remedy(run, item)
  Row {
    sample_code: item.sample.code,
    vial_id: item.attempt.map(it => run.vials[it.position].id),
    nutrients: [item.nutrient],
    is_waiting: remedy is none,
    why: wording.reason(run, item.attempt, item.nutrient),
    what_to_do: match remedy {
      none => "Fill in the bench sheet."
      some(:repeat) => "Read it again, at the same dilution."
      some(:dilute(dilution)) => if dilution == 1 {
        "Read it undiluted."
      } else {
        "Read it again, at a total dilution of ×{plain(dilution)}."
      }
      some(:weigh_again) => "Weigh out a new portion, since no dilution of this one will do."
      some(:replace_vial) => "Weigh out a new portion."
    },
  }
}
