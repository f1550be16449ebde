// The record of corrections for a spreadsheet.
import csv
import locale
import ./papers { number_text }
import ./record { Correction }
import ./spreadsheet

// It has a row for each change, oldest first. Each row repeats its correction's facts, so that it
// can be sorted or filtered by itself. Times are the device's own, as on the screen.
pub fn text(corrections: [Correction]) -> Text {
  spreadsheet.text(out => write_rows(edit out, corrections))
}

fn write_rows(edit out: csv.Writer, corrections: [Correction]) {
  out.write_row([
    "Correction", "Date", "Time", "Step", "Where", "What", "Old value", "New value", "Made void",
    "Failures cleared", "Reason", "Given by", "Given on",
  ])
  for it in corrections {
    day = locale.local_date(it.at) else panic("the device's clock was outside the calendar")
    step: List<Text> = ["{it.number}", "{day}", locale.moment_time(it.at), it.kind.label]
    outcome: List<Text> = [
      it.voided.map(number_text).join(", "),
      it.cleared.map(cleared => cleared.text()).join(" "),
      it.reason?.text else "",
      it.reason?.name else "",
      it.reason.map(reason => "{reason.date}") else "",
    ]
    for change in it.changes {
      (what, from, to) = change.difference.cells()
      out.write_row(copy step + [change.subject.text(), what, from, to] + copy outcome)
    }
  }
}
