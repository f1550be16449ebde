import test_tabs { BrowserTab, css, open_tab }
import ./steps {
  enter, fill_in_reason, give_reason, lines_in, open_screen, recorded, stored_notebook, shown,
  unheard,
}

with test_tabs

const misread = "“Misread the printout” Ada, Mar 1, 2027"

fn reasons(tab: BrowserTab) -> List<Text> {
  open_screen(tab, :corrections)
  lines_in(tab, ".corrections .reason")
}

fn count_on_tab(tab: BrowserTab) -> List<Text> { tab.texts(css("[role=tab] .badge")) }

test "a correction that cleared a failure needs a reason, even once it's undone" {
  tab = open_tab("/")
  enter(tab, 2, :iron, "0.7")
  expect count_on_tab(tab).is_empty() and tab.count(css(".toast")) == 0
  enter(tab, 4, :sodium, "2.3")
  expect tab.is_visible("Correction 2 cleared a failure, so it needs a reason.")
  tab.click("Undo")
  expect count_on_tab(tab) == ["1"]
  expect reasons(tab) == ["Give a reason", "Needs a reason Give a reason", "Give a reason"]

  give_reason(tab, 2)
  give_reason(tab, 1, " A slip ")
  tab.click("Undo")
  tab.reload()
  expect count_on_tab(tab).is_empty()
  expect reasons(tab) == ["Give a reason", "Give a reason", misread, "“A slip” Ada, Mar 1, 2027"]
}

test "neither the reason nor the name may be blank" {
  (typed_text, typed_name) = each(("   ", "Ada"), ("Misread", "\u{a0} "))
  tab = open_tab("/")
  enter(tab, 4, :sodium, "2.3")
  fill_in_reason(tab, 1, typed_text, name: typed_name)
  expect tab.is_disabled("Save the reason")
  tab.press("enter")
  tab.click("Cancel")
  expect count_on_tab(tab) == ["1"]
}

test "of two tabs that give one correction a reason, the first stands" {
  (first, second) = (open_tab("/"), open_tab("/"))
  enter(first, 4, :sodium, "2.3")
  fill_in_reason(second, 1, "Another reason", name: "Bo")
  give_reason(first, 1)
  expect second.is_disabled("Save the reason")
  second.click("Cancel")
  expect reasons(second) == [misread]
}

test "a tab that was frozen can't write over a reason" {
  tab = open_tab("/")
  enter(tab, 4, :sodium, "2.3")
  fill_in_reason(tab, 1, "Another reason", name: "Bo")
  unheard(tab, other => give_reason(other, 1))
  tab.click("Save the reason")
  expect tab.is_visible("Another tab had changed this run, so that wasn't done. Look again.")
  expect reasons(tab) == [misread]
}

test "nor over corrections that left the run as it was" {
  tab = open_tab("/")
  enter(tab, 2, :iron, "0.7")
  unheard(tab, other => {
    enter(other, 4, :sodium, "2.3")
    other.click("Undo")
    give_reason(other, 2)
  })

  enter(tab, 4, :sodium, "2.2")
  expect tab.is_visible("Correction 4 cleared a failure, so it needs a reason.")
  tab.reload()
  expect reasons(tab) == ["Needs a reason Give a reason", "Give a reason", misread, "Give a reason"]
}

test "a step that can't be saved isn't in the saved record, and a later save keeps both" {
  tab = open_tab("/")
  tab.set_storage_full(true)
  enter(tab, 4, :sodium, "2.3")
  other = open_tab("/")
  expect shown(other, 4, :sodium) == "2.4018" and recorded(other).is_empty()
  tab.set_storage_full(false)
  give_reason(tab, 1)
  expect reasons(other) == [misread]
  open_screen(other, :bench)
  expect shown(other, 4, :sodium) == "2.3"
}

test "a tab whose save failed doesn't later write over another's correction" {
  (first, second) = (open_tab("/"), open_tab("/"))
  first.set_storage_full(true)
  enter(first, 2, :iron, "0.7")
  first.set_storage_full(false)
  enter(second, 4, :sodium, "2.3")
  give_reason(second, 1)
  theirs = stored_notebook(second)
  enter(first, 2, :iron, "0.71")
  give_reason(first, 1, "Another reason")
  expect stored_notebook(first) == theirs and reasons(second) == [misread]
}
