import csv
import json
import test_tabs { BrowserTab, css, open_blank_tab, open_tab }
import ./helpers { by_hand }
import ./notebook
import ./quantities { FineMgPerLitre }
import ./steps {
  cell, correct_day, enter, give_reason, move, open_screen, paste_at, read_reruns, recorded,
  remove_with_yes, sign_all, start_run, store_notebook,
}

with test_tabs

const nothing = "Cleared no failure."
const sodium = "Cleared: IC-103's sodium was 30.004 mg, outside its limits."

test "Undo and Redo add to the record, which says what was made void and lasts through a reload" {
  tab = open_blank_tab()
  tab.set_time_zone("Asia/Tokyo")
  tab.visit("/")
  sign_all(tab, 4)
  open_screen(tab, :bench)
  enter(tab, 4, :sodium, "2.3")
  tab.click("Undo")
  open_screen(tab, :certificates)
  expect tab.texts(css(".choice:has([data-status=outside]) small")) == ["No. 0003"]
  tab.click("Redo")
  tab.reload()
  retyped = "Vial 4, IC-103: Sodium (mg/L) from 2.4018 to 2.3"
  expect recorded(tab) == [
    "Correction 3",
    "Redo",
    retyped,
    sodium,
    "Made No. 0003 void.",
    "Correction 2",
    "Undo",
    "Vial 4, IC-103: Sodium (mg/L) from 2.3 to 2.4018",
    nothing,
    "Correction 1",
    retyped,
    sodium,
    "Made No. 0003 void.",
  ]
  expect tab.texts(css(".corrections del")) == ["2.4018", "2.3", "2.4018"]
  expect tab.texts(css(".when"))[2].starts_with("Mar 1, 2027, 6:00")
}

fn save_form(tab: BrowserTab, button: Str, field: Str, text: Str) {
  tab.click(button)
  tab.type(field, text)
  tab.click("Save")
}

table RoundControl | change: Str {
  retyped          | "Vial 8, QC-3: Calcium (mg/L) from 8.62 to 9.62"
  strength         | "Vial 8, QC-3: Known calcium (mg/L) from 10 to 9"
  tolerance        | "Method for calcium: Control tolerance (±%) from 10 to 15"
  moved            | "Vial 8, QC-3: Place in the run from 8 to 13"
  removed          | "Vial 8, QC-3: Removed, with Name QC-3; Day Jan 8, 2027; Known iron (mg/L) 1; Known calcium (mg/L) 10; Known sodium (mg/L) 5; Iron (mg/L) 1.034; Calcium (mg/L) 8.62; Sodium (mg/L) 5.16"
}

const by_qc_3: List<Text> = [
  "Cleared: IC-104's calcium in vial 6 was ruled out. QC-3 failed at 86.2%.",
  "Cleared: IC-105's calcium in vial 7 was ruled out. QC-3 failed at 86.2%.",
  "Cleared: IC-106's calcium in vial 9 was ruled out. QC-3 failed at 86.2%.",
]

test "each way round a failed control is one correction, which clears its three samples" {
  set_time_limit(2m)
  (tab, way) = (open_tab("/"), each(RoundControl.all))
  match way {
    :retyped => enter(tab, 8, :calcium, "9.62")
    :strength => {
      tab.click(cell(8, :name))
      save_form(tab, "Change its known strengths", "Calcium, mg/L", "9")
    }
    :tolerance => {
      open_screen(tab, :setup)
      save_form(tab, "Edit the method for calcium", "Control tolerance, ±%", "15")
    }
    :moved => move(tab, "QC-3", "QC-5")
    :removed => remove_with_yes(tab, 8)
  }

  expect recorded(tab) == [Text("Correction 1"), Text(way.change)] + by_qc_3
}

test "an unread control that shields two samples is recorded, as is a reading brought into range" {
  tab = open_tab("/")
  enter(tab, 11, :calcium, "18.7")
  tab.click(cell(7, :name))
  tab.click("Control after")
  expect recorded(tab) == [
    "Correction 2",
    "Vial 8, QC-6: Added, with Name QC-6; Day Jan 8, 2027; Known iron (mg/L) 1; Known calcium (mg/L) 10; Known sodium (mg/L) 5",
    by_qc_3[0],
    by_qc_3[1],
    "Correction 1",
    "Vial 11, IC-107: Calcium (mg/L) from 28.7 to 18.7",
    "Cleared: IC-107's calcium in vial 11 was ruled out. The reading is over the instrument's 25 mg/L.",
  ]
}

table RoundResult | first_change: Str                                   | changes: Size {
  limit           | "Multigrain, Little Acorn: Maximum sodium (mg) from 30 to 31" | 1
  blank           | "Vial 5, QC-2: Sodium (mg/L) from 5.09 to blank"    | 1
  day             | "Vial 5, QC-2: Day from Jan 8, 2027 to Jan 9, 2027" | 9
  code            | "Vial 4, IC-103: Code from IC-103 to IC-193"        | 1
  removed         | "Vial 4, IC-103: Removed, with Code IC-103; Day Jan 8, 2027; Product Multigrain, Little Acorn; Weight (g) 0.5003; Volume (mL) 50; Dilution 5; Iron (mg/L) 0.437; Calcium (mg/L) 11.35; Sodium (mg/L) 2.4018" | 1
}

test "each way round a failed result is one correction, which clears it and nothing else" {
  set_time_limit(2m)
  (tab, way) = (open_tab("/"), each(RoundResult.all))
  match way {
    :limit => {
      open_screen(tab, :setup)
      save_form(tab, "Edit Multigrain, Little Acorn", "Maximum sodium", "31")
    }
    :blank => enter(tab, 5, :sodium, "")
    :day => correct_day(tab, 5, "2027-01-09")
    :code => enter(tab, 4, :name, "IC-193")
    :removed => remove_with_yes(tab, 4)
  }

  lines = recorded(tab)
  expect lines[..2] == ["Correction 1", way.first_change] and lines[1 + way.changes..] == [sodium]
}

test "reading the reruns isn't a correction, but taking back a failed reading is" {
  tab = open_tab("/")
  read_reruns(tab, "2027-01-11", calcium: "10.1 17 12.4 13.3 14.6 9.9")
  expect recorded(tab).is_empty()
  tab.click("Undo")
  expect recorded(tab) == [
    "Correction 1",
    "Undo",
    "Vial 14, QC-6: Calcium (mg/L) from 10.1 to blank",
    "Vial 15, IC-104: Calcium (mg/L) from 17 to blank",
    "Vial 16, IC-105: Calcium (mg/L) from 12.4 to blank",
    "Vial 17, IC-106: Calcium (mg/L) from 13.3 to blank",
    "Vial 18, IC-107: Calcium (mg/L) from 14.6 to blank",
    "Vial 19, QC-7: Calcium (mg/L) from 9.9 to blank",
    "Cleared: IC-104's calcium was 169 mg, outside its limits.",
  ]
}

test "a paste is one correction, and a new run that's only filled in has none" {
  set_time_limit(2m)
  tab = open_tab("/")
  paste_at(tab, 2, :iron, "0.781\n0.812\n0.447")
  expect recorded(tab) == [
    "Correction 1",
    "Vial 3, IC-102: Iron (mg/L) from 0.802 to 0.812",
    "Vial 4, IC-103: Iron (mg/L) from 0.437 to 0.447",
    nothing,
  ]

  start_run(tab, "Monday", samples: 1)
  enter(tab, 2, :name, "LOT 7")
  enter(tab, 2, :product, "Multigrain, Little Acorn")
  paste_at(tab, 2, :weight, "0.6\t50\t5")
  enter(tab, 2, :weight, "0.5")
  paste_at(tab, 1, :iron, "1\n0.4\n1")
  paste_at(tab, 1, :calcium, "10\t5\n12\t3\n10\t5")
  expect tab.is_visible("1 of 1 sample complete (1 outside limits).")
  expect recorded(tab).is_empty()
}

test "a move is of the vial that was dragged, and so are its Undo and Redo" {
  tab = open_tab("/")
  tab.click("Control")
  move(tab, "QC-6", "QC-5")
  tab.click("Undo")
  move(tab, "QC-5", "QC-6")
  for button in ["Undo", "Redo", "Undo"] { tab.click(button) }
  (down, up) = (
    "Vial 13, QC-5: Place in the run from 13 to 14",
    "Vial 14, QC-5: Place in the run from 14 to 13",
  )
  expect recorded(tab).filter(it => it.starts_with("Vial")) == [up, down, up, down]
}

fn downloaded(tab: BrowserTab) -> List<Text> {
  open_screen(tab, :corrections)
  tab.click("Download CSV")
  csv.rows(tab.downloads()[0].text(), ',').map(cells => cells.join("|").replace("\u{202f}", " "))
}

test "after a reload, the download and the printout have a correction and its reason" {
  tab = open_tab("/")
  sign_all(tab, 4)
  open_screen(tab, :bench)
  enter(tab, 4, :sodium, "2.3")
  give_reason(tab, 1)
  tab.reload()
  expect downloaded(tab) == [
    "Correction|Date|Time|Step|Where|What|Old value|New value|Made void|Failures cleared|Reason|Given by|Given on",
    "1|2027-03-01|9:00 AM|Edit|Vial 4, IC-103|Sodium (mg/L)|2.4018|2.3|No. 0003|IC-103's sodium was 30.004 mg, outside its limits.|Misread the printout|Ada|2027-03-01",
  ]
  expect tab.is_visible("Print")
  tab.set_printing(true)
  expect tab.is_visible("Example: infant cereals, Jan 8, 2027") and not tab.is_visible("Print")
  expect ["from 2.4018 to 2.3", sodium, "Misread the printout", "Ada"].all(
    it => tab.has_text(css(".corrections"), it)
  )
}

test "the download has a row for each change" {
  tab = open_tab("/")
  paste_at(tab, 2, :iron, "0.781\n0.812\n0.447")
  expect downloaded(tab)[1..] == [
    "1|2027-03-01|9:00 AM|Edit|Vial 3, IC-102|Iron (mg/L)|0.802|0.812|||||",
    "1|2027-03-01|9:00 AM|Edit|Vial 4, IC-103|Iron (mg/L)|0.437|0.447|||||",
  ]
}

test "a long record prints whole" {
  set_time_limit(2m)
  var book = notebook.first_visit()
  for number in 1..=500 {
    before = copy book.sheets[0].run
    var after = copy before
    after.vials[1].readings.iron = FineMgPerLitre.units(700_000 + number)
    book.set_run(1, before, after, by_hand())
  }

  tab = open_tab("/")
  store_notebook(tab, json.encode(book))
  open_screen(tab, :corrections)
  tab.set_printing(true)
  expect tab.texts(css(".serial strong")) == List.filled_by(500, i => "Correction {500 - i}")
}
