import csv
import test_tabs { BrowserTab, css, in_row, open_tab }
import ./navigation { Screen }
import ./steps { add_reruns, cell, enter, open_screen, press_remove, read_reruns, show_certificate }

with test_tabs

fn amounts(tab: BrowserTab, nutrient: Nutrient) -> List<Text> {
  tab.texts(css(".result[data-nutrient={nutrient.name}] :is(strong, .verdict)"))
}

test "the example's amounts match sums done by hand" {
  tab = open_tab("/")
  expect tab.is_visible("4 of 8 samples complete (1 outside limits), 4 to rerun.")
  tab.click("Results")
  again = "Needs a rerun"
  expect amounts(tab, :iron)
    == ["5.84 mg", "6.03 mg", "5.46 mg", "6.10 mg", "5.89 mg", "5.58 mg", "5.49 mg", "6.32 mg"]
  expect amounts(tab, :calcium)
    == ["102 mg", "106 mg", "142 mg", again, again, again, again, "127 mg"]
  expect amounts(tab, :sodium) == [
    "3.08 mg", "< 1.51 mg", "30.004 mg", "Above maximum", "9.20 mg", "11.1 mg", "2.91 mg",
    "21.7 mg", "8.68 mg",
  ]
  expect tab.texts(css(".standing"))
    == ["Conforms", "Conforms", "Does not conform", again, again, again, again, "Conforms"]
}

test "a sample that lacks an entry is waiting, and leads to its vial" {
  tab = open_tab("/")
  enter(tab, 3, :weight, "")
  expect tab.is_visible("3 of 8 samples complete (1 outside limits), 4 to rerun, 1 waiting.")
  tab.click("Results")
  target = css(".result[data-nutrient=iron][data-status=waiting]")
  expect tab.has_text(target, "Vial 3 needs its weight, volume and dilution.")
  tab.click(target)
  expect tab.texts(css(".inspector h2")) == ["IC-102 vial 3"]
}

test "the download has the same amounts, and none for a result that's ruled out" {
  tab = open_tab("/")
  tab.click("Results")
  tab.click("Download CSV")
  lines = csv.rows(tab.downloads()[0].text(), ',').map(cells => cells.join("|"))
  expect lines.size == 25
  expect lines[6]
    == "IC-102|Rice cereal, Meadowlark Foods|15|Sodium|< 1.51|at most 15|Within limits|QC-1 and QC-2 passed."
  expect lines[9]
    == "IC-103|Multigrain, Little Acorn|25|Sodium|30.004|at most 30|Above maximum|QC-1 and QC-2 passed."
  expect lines[11]
    == "IC-104|Oat & banana, Meadowlark Foods|20|Calcium||90 to 160|Needs a rerun|QC-3 failed at 86.2%."
}

test "an amount under its minimum says so, and its gauge has it left of the allowed range" {
  tab = open_tab("/")
  enter(tab, 2, :iron, "0.5012")  // 3.75 mg, against 4.5 to 7.5, on a bar that ends at 9.375.
  tab.click("Results")
  expect amounts(tab, :iron)[..2] == ["3.75 mg", "Below minimum"]

  result = ".result[data-nutrient=iron][data-status=outside]"
  (bar, allowed, pin) = (
    tab.bounding_box(css("{result} .gauge")),
    tab.bounding_box(css("{result} .allowed")),
    tab.bounding_box(css("{result} .pin")),
  )
  places = [pin.x + pin.width / 2.0, allowed.x, allowed.x + allowed.width]
  expect places.map(x => ((x - bar.x) / bar.width).to_fixed(2)) == ["0.40", "0.48", "0.80"]
}

test "a failure in the fifth decimal place is shown in full, wherever it's shown" {
  tab = open_tab("/")
  enter(tab, 4, :weight, "0.4900")
  enter(tab, 4, :volume, "49.7")
  enter(tab, 4, :sodium, "2.3662")  // × 0.0497 × 5 ÷ 0.4900 × 25 = 30.0000357…
  tab.click(cell(4, :name))
  expect tab.texts(css(".inspector [data-nutrient=sodium] strong")) == ["30.00004 mg"]
  open_screen(tab, :results)
  expect amounts(tab, :sodium)[2..4] == ["30.00004 mg", "Above maximum"]
  tab.click("Download CSV")
  expect csv.rows(tab.downloads()[0].text(), ',')[9][4..7]
    == ["30.00004", "at most 30", "Above maximum"]
  show_certificate(tab, "IC-103")
  expect tab.texts(css(".document .amount"))[2] == "30.00004"
}

test "a nutrient that no vial is for needs a rerun, on the screen and in the download" {
  tab = open_tab("/")
  read_reruns(tab, "2027-01-09")
  press_remove(tab, 6)
  open_screen(tab, :results)
  tab.click("Download CSV")
  lines = csv.rows(tab.downloads()[0].text(), ',')
  expect lines.size == 25
  expect lines.filter(it => it[0] == "IC-104").map(it => it[3..].join("|")) == [
    "Iron||4 to 8|Needs a rerun|No vial holds it.",
    "Calcium|128|90 to 160|Within limits|QC-6 and QC-7 passed.",
    "Sodium||at most 20|Needs a rerun|No vial holds it.",
  ]

  missing = "Needs a rerun No vial holds it."
  expect tab.texts(in_row("IC-104", css(".result"))) == [missing, "128 mg 90 to 160", missing]
}

test "a nutrient that no vial is for leads to the rerun list" {
  tab = open_tab("/")
  add_reruns(tab)
  press_remove(tab, 6)
  open_screen(tab, :results)
  tab.click(in_row("IC-104", css(".result[data-nutrient=iron]")))
  expect tab.texts(css("[role=tab][aria-selected=true]")) == ["Reruns"]
  expect tab.is_visible("Rerun list")
}

test "both downloads are named for the run's date, and begin with one byte-order mark" {
  tab = open_tab("/")
  enter(tab, 2, :iron, "0.7")
  for screen in [Screen.results, :corrections] {
    open_screen(tab, screen)
    tab.click("Download CSV")
  }

  files = tab.downloads()
  expect files.map(it => it.name) == ["results-2027-01-08.csv", "corrections-2027-01-08.csv"]
  expect files[0].body.starts_with("\u{feff}Sample,")
  expect files[1].body.starts_with("\u{feff}Correction,")
}
