// The page's CSV files.
import csv

pub fn text(write_rows: fn(edit csv.Writer)) -> Text {
  var out = csv.Writer.for_people(',')
  write_rows(edit out)
  "\u{feff}{out.take_text()}"  // Excel needs this mark to read the file as UTF-8.
}
