import test_tabs { BrowserTab, css, open_tab }
import ./steps {
  add_reruns, cell, correct_day, day_changes, enter, give_reason, lines_in, open_screen, paste_at,
  press_remove, remove_with_yes, shown, status_of,
}

with test_tabs

fn lines(tab: BrowserTab, nutrient: Nutrient) -> List<Text> {
  tab.texts(
    css(".inspector [data-nutrient={nutrient.name}] :is(strong, .verdict, .sum, .reason, .reach)")
  )
}

test "a sample's working is shown in full" {
  tab = open_tab("/")
  tab.click(cell(3, :name))
  expect lines(tab, :iron) == [
    "6.03 mg",
    "Within limits",
    "0.802 mg/L × 0.05 L × 5 ÷ 0.4987 g × 15 g",
    "QC-1 and QC-2 passed.",
    "Allowed: 4.5 to 7.5 mg",
  ]
  expect lines(tab, :sodium)[..3]
    == ["< 1.51 mg", "Within limits", "< 0.2 mg/L × 0.05 L × 5 ÷ 0.4987 g × 15 g"]
}

test "a result that's ruled out shows its reason, and no amount" {
  tab = open_tab("/")
  tab.click(cell(9, :name))
  expect lines(tab, :calcium) == [
    "Needs a rerun",
    "12.37 mg/L × 0.05 L × 5 ÷ 0.5008 g × 15 g",
    "QC-3 failed at 86.2%.",
    "Allowed: 75 to 135 mg",
  ]
  enter(tab, 10, :calcium, "0")
  tab.click(cell(9, :name))
  expect lines(tab, :calcium)[2] == "QC-3 failed at 86.2% and QC-4 was too low to measure."
}

test "a failed control names the samples that it rules out" {
  tab = open_tab("/")
  tab.click(cell(8, :name))
  expect lines(tab, :calcium) == [
    "86.2%",
    "Control failed",
    "Known strength 10 mg/L",
    "It has to read 90 to 110% of that.",
    "It rules out IC-104, IC-105 and IC-106.",
  ]
}

fn set_calcium_strength(tab: BrowserTab, vial: Int, text: Str) {
  tab.click(cell(vial, :name))
  tab.click("Change its known strengths")
  tab.type("Calcium, mg/L", text)
}

test "each control has its own known strength" {
  tab = open_tab("/")
  set_calcium_strength(tab, 8, "8.5")
  tab.click("Save")
  expect lines(tab, :calcium)[..3] == ["101%", "Control passed", "Known strength 8.5 mg/L"]
  tab.click(cell(5, :name))
  expect lines(tab, :calcium)[0] == "96.4%"
}

test "one strength can be given to every control" {
  tab = open_tab("/")
  set_calcium_strength(tab, 8, "8")
  tab.click("Use these for every control in the run")
  tab.click("Save")
  expect (status_of(tab, 8, :calcium), status_of(tab, 5, :calcium)) == ("passed", "failed")
}

test "a strength that's blank or zero isn't saved" {
  tab = open_tab("/")
  set_calcium_strength(tab, 8, each("", "0"))
  tab.click("Save")
  tab.click("Cancel")
  expect lines(tab, :calcium)[0] == "86.2%"
}

test "a vial can be put after the chosen one, which moves the cursor to it" {
  tab = open_tab("/")
  tab.click(cell(2, :name))
  tab.click("Control after")
  expect tab.texts(css(".inspector h2")) == ["QC-6 vial 3"]
  expect status_of(tab, 2, :iron) == "waiting"
  tab.press("1")
  tab.press("enter")
  expect status_of(tab, 2, :iron) == "within"
}

test "removing a failed control takes a second look" {
  tab = open_tab("/")
  press_remove(tab, 8)
  tab.click("Cancel")
  expect shown(tab, 8, :name) == "8 QC-3"
  remove_with_yes(tab, 8)
  expect shown(tab, 8, :name) == "8 IC-106"
}

test "so does removing a sample that's above its maximum, or below its minimum" {
  (vial, name, next) = each((4, "4 IC-103", "4 QC-2"), (2, "2 IC-101", "2 IC-102"))
  tab = open_tab("/")
  enter(tab, 2, :iron, "0.5")
  press_remove(tab, vial)
  expect tab.has_text(css("dialog"), "It has a failed result.")
  tab.click("Cancel")
  expect shown(tab, vial, :name) == name
  remove_with_yes(tab, vial)
  expect shown(tab, vial, :name) == next
}

test "so does removing a passed control that a failed result rests on" {
  (vial, name) = each((1, "1 QC-1"), (5, "5 QC-2"))
  tab = open_tab("/")
  press_remove(tab, vial)
  expect status_of(tab, 4, :sodium) == "outside" and shown(tab, vial, :name) == name
  expect tab.has_text(css("dialog"), "A result that's outside its limits rests on it.")
  tab.click("Remove it")
  expect shown(tab, vial, :name) != name
}

test "a vial with no failure is removed at once" {
  (vial, next) = each((10, "10 IC-107"), (2, "2 IC-102"), (6, "6 IC-105"))
  tab = open_tab("/")
  press_remove(tab, vial)
  expect not tab.is_visible("Remove it") and shown(tab, vial, :name) == next
}

test "a rerun is only ruled out for its own nutrient, and shows no amount once it isn't needed" {
  tab = open_tab("/")
  add_reruns(tab)
  paste_at(tab, 14, :iron, "2\t10\t5\n\t12.9\n\t12.4\n\t13.3\n\t14.6\n1\t10\t5")
  tab.click(cell(14, :name))
  expect lines(tab, :iron)[4] == "No sample rests on it."

  enter(tab, 8, :calcium, "9.62")
  tab.click(cell(15, :name))
  expect lines(tab, :calcium)[..3] == [
    "Not used",
    "12.9 mg/L × 0.05 L × 5 ÷ 0.5021 g × 20 g",
    "QC-6 and QC-7 passed. Vial 6 is the one that counts.",
  ]
}

test "a vial's day is corrected with those straight after it, as one step for Undo" {
  tab = open_tab("/")
  add_reruns(tab, day: "2027-01-11")
  tab.click(cell(11, :name))
  tab.click("Correct its day")
  expect tab.value("Read on") == "2027-01-08"
  expect tab.is_visible("This changes vials 11 to 13, which have the same day.")
  tab.type("Read on", "2027-01-09")
  tab.click("Save")
  expect tab.texts(css(".inspector .day")) == ["Read on January 9, 2027. Correct its day"]
  expect day_changes(tab) == ["11", "Jan 9, 2027", "14", "Jan 11, 2027"]
  tab.click("Undo")
  expect day_changes(tab) == ["14", "Jan 11, 2027"]

  correct_day(tab, 1, "2027-01-07")
  expect day_changes(tab) == ["1", "Jan 7, 2027", "14", "Jan 11, 2027"]
}

fn own_corrections(tab: BrowserTab, vial: Int) -> List<Text> {
  tab.click(cell(vial, :name))
  lines_in(tab, ".own-corrections :is(p > strong, li li, .explanation)")
}

test "the panel lists the vial's own corrections, newest first, with their reasons" {
  tab = open_tab("/")
  paste_at(tab, 3, :iron, "0.812\n0.447")
  enter(tab, 4, :sodium, "2.3")
  give_reason(tab, 1, "Wrong row")
  open_screen(tab, :bench)
  expect own_corrections(tab, 4) == [
    "Correction 2",
    "Vial 4, IC-103: Sodium (mg/L) from 2.4018 to 2.3",
    "Needs a reason",
    "Correction 1",
    "Vial 4, IC-103: Iron (mg/L) from 0.437 to 0.447",
    "“Wrong row” Ada, Mar 1, 2027",
  ]
  expect own_corrections(tab, 2).is_empty()
}
