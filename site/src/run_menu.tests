import test_tabs { BrowserTab, css, open_tab, role }
import ./steps {
  delete_open_run, enter, open_screen, paste_at, pick, press_remove, shown, sign_shown, start_run,
}

with test_tabs

fn start_week(tab: BrowserTab, week: Int) {
  start_run(tab, "Week {week}", samples: 3, day: "2027-02-03", between_controls: 2)
}

test "a new run goes from blank to certified, and its numbers go on from the last run's" {
  tab = open_tab("/")
  sign_shown(tab)
  start_week(tab, 5)
  expect tab.texts(css(".rack .name")) == ["QC-1", "S-1", "S-2", "QC-2", "S-3", "QC-3"]
  expect tab.is_visible("0 of 3 samples complete, 3 waiting.")

  paste_at(tab, 2, :weight, "0.5\t50\t5")
  paste_at(tab, 1, :iron, "1\t10\t5\n0.8\t12\t-0.01\n\t\t\n1\t10\t5")
  sign_shown(tab)
  expect tab.texts(css(".document :is(.serial, .amount)")) == ["No. 0002", "6.00", "90.0", "< 1.50"]
  expect tab.has_text(css(".document"), "February 3, 2027")
}

test "each run keeps its own entries, and Undo doesn't cross from one to another" {
  tab = open_tab("/")
  enter(tab, 2, :iron, "0.7")
  start_week(tab, 5)
  expect tab.is_disabled("Undo")
  enter(tab, 2, :iron, "0.9")
  pick(tab, "Example")
  expect tab.is_disabled("Undo")
  tab.reload()
  expect shown(tab, 2, :iron) == "0.7"
  pick(tab, "Week 5")
  expect shown(tab, 2, :iron) == "0.9"
}

test "a run that's started in another tab doesn't change which is open here" {
  (first, second) = (open_tab("/"), open_tab("/"))
  start_week(second, 5)
  expect shown(first, 2, :name) == "2 IC-101"
}

test "a run can be renamed, and its date corrected" {
  tab = open_tab("/")
  pick(tab, "Change the name")
  tab.type("Name of the run", "Week 1")
  tab.click("Save")
  open_screen(tab, :certificates)
  expect tab.texts(css(".document dd"))[3..5] == ["Week 1", "January 8, 2027"]
  pick(tab, "Change the name")
  tab.type("Measured on", "2027-01-07")
  tab.click("Save")
  expect tab.texts(css(".document dd"))[3..5] == ["Week 1", "January 7, 2027"]
}

test "a run is deleted only on a yes, and Undo can't then write it over another" {
  tab = open_tab("/")
  start_week(tab, 5)
  enter(tab, 2, :iron, "0.9")
  pick(tab, "Delete this run")
  tab.click("Cancel")
  expect shown(tab, 2, :name) == "2 S-1"
  delete_open_run(tab)
  expect shown(tab, 2, :name) == "2 IC-101" and tab.is_disabled("Undo")
}

test "a deleted run's certificate numbers aren't used again" {
  tab = open_tab("/")
  start_week(tab, 5)
  paste_at(tab, 2, :weight, "0.5\t50\t5")
  paste_at(tab, 1, :iron, "1\t10\t5\n0.8\t12\t1\n\t\t\n1\t10\t5")
  sign_shown(tab)
  expect tab.texts(css(".document .serial")) == ["No. 0001"]
  pick(tab, "Delete this run")
  expect tab.is_visible("Its 1 signed certificate will go with it. This can't be undone.")
  tab.click("Delete")
  tab.reload()
  sign_shown(tab)
  expect tab.texts(css(".document .serial")) == ["No. 0002"]
}

test "a yes to removing a vial doesn't reach another run that has taken its run's place" {
  (first, second) = (open_tab("/"), open_tab("/"))
  start_week(first, 5)
  pick(first, "Example")
  start_week(first, 6)
  enter(first, 1, :iron, "3")
  press_remove(first, 1)

  pick(second, "Week 6")
  delete_open_run(second)
  first.click("Remove it")
  expect first.has_text(css(".toasts"), "Another tab had changed this run")
  expect second.texts(css(".rack .name")) == ["QC-1", "S-1", "S-2", "QC-2", "S-3", "QC-3"]
}
