import test_tabs { BrowserTab, css, open_tab, role, wait }
import ./steps {
  delete_open_run, dismiss_notices, enter, give_reason, notices, open_screen, pick, recorded,
  stored_notebook, shown, sign_all, start_run,
}

with test_tabs

fn run_names(tab: BrowserTab) -> List<Text> {
  tab.click("Runs")
  names = tab.texts(role(:menuitemradio)).map(it => Text(it.cut(',').0))
  tab.press("escape")
  names
}

const example_name = "Example: infant cereals"

test "a tab whose save failed saves again, after another tab has deleted an old run" {
  (first, second) = (open_tab("/"), open_tab("/"))
  start_run(second, "Old")
  first.set_storage_full(true)
  enter(first, 3, :iron, "0.8123")
  first.set_storage_full(false)
  delete_open_run(second)
  if first.is_visible("Dismiss") { first.click("Dismiss") }
  enter(first, 6, :iron, "0.6")
  first.reload()
  expect (shown(first, 3, :iron), shown(first, 6, :iron)) == ("0.8123", "0.6")
  expect run_names(first) == [example_name] and first.browser_messages().is_empty()
}

// The warning, if it's all inside the window once everything has been dismissed and has timed out.
fn warning(tab: BrowserTab) -> Text? {
  wait(1m)
  dismiss_notices(tab)
  alert = css("[role=alert]", showing: "save")
  text = try tab.texts(alert).first()
  box = tab.bounding_box(alert)
  if box.y >= 0.0 and box.y + box.height <= 800.0 { text } else { none }
}

table Deed       | clashes: Bool {
  nothing        | false
  edit_other_run | false
  start_run      | false
  sign           | false
  edit_and_undo  | false
  edit_same_run  | true
  delete_it      | true
}

test "whatever another tab saves meanwhile, it's kept, and an entry here is saved or warned of" {
  set_time_limit(5m)
  deed = each(Deed.all)
  (first, second) = (open_tab("/"), open_tab("/"))
  start_run(second, "Old")
  first.set_storage_full(true)
  enter(first, 4, :sodium, "2.3")
  give_reason(first, 1)
  start_run(first, "Mine")
  expect warning(first) is not none

  first.set_storage_full(false)
  if deed is :sign | :edit_and_undo | :edit_same_run | :delete_it { pick(second, example_name) }
  match deed {
    :nothing => {}
    :edit_other_run | :edit_same_run | :edit_and_undo => enter(second, 2, :iron, "0.7")
    :start_run => start_run(second, "Theirs")
    :sign => sign_all(second, 4)
    :delete_it => delete_open_run(second)
  }

  if deed == :edit_and_undo { second.click("Undo") }
  theirs = stored_notebook(second)
  expect warning(first) is not none
  enter(first, 3, :iron, "0.6")
  expect notices(first).is_empty()
  if deed.clashes {
    expect warning(first) is some(text) and text.contains("can't save") and text.contains("reload")
    expect stored_notebook(first) == theirs
    return
  }

  expect warning(first) is none and shown(first, 3, :iron) == "0.6"
  expect shown(first, 2, :name) == "2 S-1"
  first.reload()
  pick(first, "Mine")
  expect (shown(first, 2, :name), shown(first, 3, :iron)) == ("2 S-1", "0.6")
  expect run_names(first).join(" ")
    == "Mine {if deed == :start_run { "Theirs " } else { "" }}Old {example_name}"
  pick(first, "Old")
  expect shown(first, 2, :iron) == if deed == :edit_other_run { "0.7" } else { "" }
  pick(first, example_name)
  expect shown(first, 4, :sodium) == "2.3"
  expect recorded(first).has("Made No. 0003 void.") == (deed == :sign)
  expect recorded(first)[0] == "Correction {if deed == :edit_and_undo { 3 } else { 1 }}"
  expect first.texts(css(".corrections .explanation"))
    == ["“Misread the printout” Ada, Mar 1, 2027"]
}

test "a tab that catches up while the storage is still full loses nothing, then or later" {
  (first, second) = (open_tab("/"), open_tab("/"))
  start_run(second, "Old")
  for (vial, iron) in [(2, "0.71"), (3, "0.72")] {
    first.set_storage_full(true)
    enter(first, vial, :iron, iron)
    first.set_storage_full(false)
    enter(second, vial, :iron, iron)
  }

  expect warning(first) is not none
  first.click("Try again")
  expect warning(first) is none
  pick(first, "Old")
  pick(second, example_name)
  for tab in [first, second] {
    expect (shown(tab, 2, :iron), shown(tab, 3, :iron)) == ("0.71", "0.72")
  }
}

test "a deletion that couldn't be saved doesn't take what another tab has entered since" {
  (first, second) = (open_tab("/"), open_tab("/"))
  start_run(second, "Old")
  first.set_storage_full(true)
  delete_open_run(first)
  first.set_storage_full(false)
  pick(second, example_name)
  enter(second, 2, :iron, "0.7")
  first.click("Try again")
  pick(first, example_name)
  expect warning(first) is none and shown(first, 2, :iron) == "0.7"
}

test "a reason that couldn't be saved doesn't replace one that another tab has given since" {
  first = open_tab("/")
  enter(first, 4, :sodium, "2")
  second = open_tab("/")
  first.set_storage_full(true)
  give_reason(first, 1, "Mine")
  first.set_storage_full(false)
  give_reason(second, 1, "Theirs")
  first.click("Try again")
  expect warning(first) is some(text) and text.starts_with("This tab can't save any more.")

  first.reload()
  open_screen(first, :corrections)
  expect first.texts(css(".corrections .explanation")) == ["“Theirs” Ada, Mar 1, 2027"]
}

test "a run that's deleted while unsaved doesn't come back when the tab catches up" {
  (first, second) = (open_tab("/"), open_tab("/"))
  first.set_storage_full(true)
  enter(first, 3, :iron, "0.8123")
  start_run(first, "Mine")
  enter(first, 2, :iron, "0.6")
  delete_open_run(first)
  first.set_storage_full(false)
  start_run(second, "Theirs")
  first.click("Try again")
  expect warning(first) is none and shown(first, 3, :iron) == "0.8123"
  expect run_names(second) == ["Theirs", example_name]
}
