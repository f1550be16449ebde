// The results of a run, sample by sample, for the table on the page and for a spreadsheet.
import csv
import fields
import ./certificate
import ./nutrients { Nutrient }
import ./quantities { plain }
import ./reruns
import ./results
import ./run { Run, Sample }
import ./spreadsheet
import ./status { Status }
import ./wording

pub table Standing | label: Str         | state: Status {
  does_not_conform | "Does not conform" | :outside
  needs_rerun      | "Needs a rerun"    | :rerun
  waiting          | "Waiting"          | :waiting
  no_limits        | "No limits set"    | :within
  conforms         | "Conforms"         | :within
}

pub fn of_conclusion(conclusion: certificate.Conclusion) -> Standing {
  match conclusion {
    :conforms => :conforms
    :does_not_conform => :does_not_conform
    :no_limits => :no_limits
  }
}

pub fn standing(run: Run, sample: Sample) -> Standing {
  claim if certificate.for_sample(run, sample) is some(it) {
    (result == :conforms) == (it.conclusion() == :conforms)
      and (result == :does_not_conform) == (it.conclusion() == :does_not_conform)
      and (result == :no_limits) == (it.conclusion() == :no_limits)
  } else {
    result is :needs_rerun | :waiting
  }

  if certificate.for_sample(run, sample) is some(it) { return of_conclusion(it.conclusion()) }
  items = reruns.outstanding(run, sample)
  if items.any(item => reruns.remedy(run, item) is not none) { :needs_rerun } else { :waiting }
}

pub data Row { id: Int, code: Text, product: Text, standing: Standing }
pub Row is fields.Fields

pub fn rows(run: Run) -> List<Row> {
  run.samples.map(sample => Row {
    id: sample.id,
    code: sample.code,
    product: run.product_of(sample.id).map(it => it.title()) else "",
    standing: standing(run, sample),
  })
}

pub fn headline(run: Run) -> Text {
  standings = run.samples.map(sample => standing(run, sample))
  if standings.is_empty() { return "There are no samples yet." }

  again = standings.count(it => it == :needs_rerun)
  waiting = standings.count(it => it == :waiting)
  failing = standings.count(it => it == :does_not_conform)
  complete = standings.size - again - waiting
  var text = "{complete} of {standings.size.with_noun("sample", "samples")} complete"
  if failing > 0 { text += " ({failing} outside limits)" }
  if again > 0 { text += ", {again} to rerun" }
  if waiting > 0 { text += ", {waiting} waiting" }
  text + "."
}

// A result that can't be reported has no amount here either.
pub fn as_csv(run: Run) -> Text { spreadsheet.text(out => write_rows(edit out, run)) }

fn write_rows(edit out: csv.Writer, run: Run) {
  out.write_row([
    "Sample", "Product", "Serving (g)", "Nutrient", "mg per serving", "Limits (mg)", "Verdict",
    "Note",
  ])
  for sample in run.samples {
    product = run.product_of(sample.id) else continue
    for nutrient in Nutrient.all {
      attempt = results.deciding_attempt(run, sample.id, nutrient)
      allowed = product.limits.of(nutrient)
      (amount, verdict): (Text, Text) = match attempt?.outcome {
        some(:settled(finding)) => (finding.amount.text(), wording.verdict(finding.side, allowed))
        else => ("", status.of_attempt(attempt).label)
      }

      note = wording.reason(run, attempt, nutrient)
      out.write_row([
        sample.code,
        product.title(),
        plain(product.serving),
        nutrient.label,
        amount,
        wording.range(allowed),
        verdict,
        note,
      ])
    }
  }
}
