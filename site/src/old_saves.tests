// Runs that earlier versions of the page saved, which are kept in golden/.
import test_tabs { BrowserTab, css, open_tab }
import ./steps {
  day_changes, enter, first_numbers, lines_in, measured_on, recorded, show_certificate, sign_shown,
  store_notebook, void_codes,
}

with test_tabs

fn open_old_save(saved: [u8]) -> BrowserTab {
  tab = open_tab("/")
  store_notebook(tab, saved.utf8_lossy())
  tab.reload()
  tab
}

// This leaves all the issued certificates on show.
fn issued_seals(tab: BrowserTab) -> List<Text> {
  show_certificate(tab, "All issued certificates")
  tab.texts(css(".seal"))
}

// The example run with its four certificates signed, as it was saved before vials had days.
const saved_before_days: [u8] = embed "golden/signed_before_days.json"

test "a run that an earlier version saved opens with its certificates in force" {
  tab = open_old_save(saved_before_days)
  expect first_numbers(tab) == ["No. 0001", "No. 0002", "No. 0003", "No. 0004"]
  expect issued_seals(tab) == List.filled(4, Text("Issued"))
  expect tab.count(css(".document dd", text: "January 8, 2027")) == 4
  expect day_changes(tab).is_empty()
}

test "a certificate that an earlier version saved is replaced by its code, and keeps what it named" {
  tab = open_old_save(saved_before_days)
  enter(tab, 2, :iron, "0.871")
  sign_shown(tab)
  tab.reload()
  expect measured_on(tab, "IC-101") == "No. 0005, which replaces No. 0001: January 8, 2027"
  expect void_codes(tab) == ["IC-101"]

  renumbered = saved_before_days.utf8_lossy().replace(`"number":1,`, `"number":9,"replaces":8,`)
  store_notebook(tab, renumbered)
  expect measured_on(tab, "IC-101") == "No. 0009, which replaces No. 0008: January 8, 2027"
}

// The same, as it was saved before runs had a record of corrections.
const saved_before_record: [u8] = embed "golden/signed_before_record.json"

test "a run that was saved with no record opens with its certificates in force" {
  tab = open_old_save(saved_before_record)
  expect first_numbers(tab) == ["No. 0001", "No. 0002", "No. 0003", "No. 0004"]
  expect issued_seals(tab) == List.filled(4, Text("Issued"))
  expect recorded(tab).is_empty() and tab.is_visible("Nothing in this run has been corrected.")
}

// IC-103's sodium was retyped and explained before signing, when readings had four decimal places.
const saved_before_six_places: [u8] = embed "golden/signed_before_six_places.json"

test "a run that was saved with shorter readings keeps its results, certificates and record" {
  tab = open_old_save(saved_before_six_places)
  expect first_numbers(tab) == ["No. 0001", "No. 0002", "No. 0003", "No. 0004"]
  expect issued_seals(tab) == List.filled(4, Text("Issued"))
  expect lines_in(tab, ".document .amount").join(" ")
    == "5.84 102 3.08 6.03 106 < 1.51 5.46 142 28.7 6.32 127 8.68"
  expect recorded(tab) == [
    "Correction 1",
    "Vial 4, IC-103: Sodium (mg/L) from 2.4018 to 2.3",
    "Cleared: IC-103's sodium was 30.004 mg, outside its limits.",
  ]
  expect lines_in(tab, ".corrections .explanation") == ["“Misread the printout” Ada, Mar 1, 2027"]
}

// All four were signed with IC-103's sodium as -2.4018, when that counted as a less-than.
const saved_on_far_negative: [u8] = embed "golden/signed_on_far_negative.json"

test "a saved certificate that rests on a far negative reading is void, and the others stand" {
  tab = open_old_save(saved_on_far_negative)
  expect first_numbers(tab) == ["No. 0001", "No. 0002", "No. 0004", "No. 0003"]
  expect lines_in(tab, ".choice").filter(it => it.contains("Void")) == ["IC-103 No. 0003 Void"]
  expect issued_seals(tab) == List.filled(3, Text("Issued"))
}
