import test_tabs { BrowserTab, css, open_tab }
import ./steps { cell, enter, open_screen, pick, stored_notebook }

with test_tabs

// Each form that edits something, with two of its fields, or its only one, and a new value for
// each.
table Form  | one: Str                | one_text: Str | other: Str                         | other_text: Str {
  product   | "Maximum sodium"        | "3"           | "Maximum iron"                     | "8"
  method    | "Control tolerance, ±%" | "1"           | "Highest measurable reading, mg/L" | "6"
  strengths | "Calcium, mg/L"         | "20"          | "Iron, mg/L"                       | "1.1"
  run       | "Name of the run"       | "Week 1"      | "Measured on"                      | "2027-01-07"
  day       | "Read on"               | "2027-01-09"  | "Read on"                          | "2027-01-07"
}

fn open_form(tab: BrowserTab, form: Form) {
  open_screen(tab, if form is :product | :method { :setup } else { :bench })
  match form {
    :product => tab.click("Edit Rice cereal, Meadowlark Foods")
    :method => tab.click("Edit the method for iron")
    :strengths => {
      tab.click(cell(1, :name))
      tab.click("Change its known strengths")
    }
    :day => {
      tab.click(cell(1, :name))
      tab.click("Correct its day")
    }
    :run => { pick(tab, "Change the name or date…") }
  }
}

test "no form saves over a change that it doesn't show" {
  set_time_limit(2m)
  form = each(Form.all)
  (first, second) = (open_tab("/"), open_tab("/"))
  for tab in [first, second] { open_form(tab, form) }
  second.type(form.one, form.one_text)
  second.click("Save")
  theirs = stored_notebook(second)

  first.type(form.other, form.other_text)
  first.press_in(form.one, "enter")
  expect stored_notebook(first) == theirs
  expect first.is_disabled("Save") and first.has_text(css("dialog .alert"), "in another tab")
  first.click("Cancel")
  open_form(first, form)
  expect first.value(form.one).starts_with(form.one_text) and first.is_enabled("Save")
}

test "a form still saves after another tab has changed something else" {
  set_time_limit(2m)
  form = each(Form.all)
  (first, second) = (open_tab("/"), open_tab("/"))
  open_form(first, form)
  enter(second, 1, :iron, "0.99")
  first.type(form.one, form.one_text)
  first.click("Save")
  open_form(second, form)
  expect second.value(form.one).starts_with(form.one_text)
}

test "strengths for every control aren't saved over another tab's change to any of them" {
  set_time_limit(2m)
  (first, second) = (open_tab("/"), open_tab("/"))
  open_form(first, :strengths)
  first.click("Use these for every control in the run")
  second.click(cell(5, :name))
  if each(true, false) {
    second.click("Change its known strengths")
    second.type("Calcium, mg/L", "12")
    second.click("Save")
  } else {
    second.click("Control after")
  }

  theirs = stored_notebook(second)
  first.press_in("Iron, mg/L", "enter")
  expect stored_notebook(first) == theirs
  expect first.is_disabled("Save") and first.has_text(css("dialog .alert"), "in another tab")
  first.click("Use these for every control in the run")
  expect first.is_enabled("Save")
}
