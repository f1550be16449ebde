// What becomes of entries and signatures when the browser's storage is full.
import test_tabs { BrowserTab, css, open_tab, role, wait }
import ./steps {
  delete_open_run, dismiss_notices, enter, first_numbers, give_reason, lines_in, notices,
  open_screen, pick, recorded, show_certificate, shown, sign_all, sign_shown, start_run,
  stored_notebook,
}

with test_tabs

fn run_names(tab: BrowserTab) -> List<Text> {
  tab.click("Runs")
  names = tab.texts(role(:menuitemradio)).map(it => Text(it.cut(',').0))
  tab.press("escape")
  names
}

const example_name = "Example: infant cereals"

test "a tab whose save failed saves again, after another tab has deleted an old run" {
  (first, second) = (open_tab("/"), open_tab("/"))
  start_run(second, "Old")
  first.set_storage_full(true)
  enter(first, 3, :iron, "0.8123")
  first.set_storage_full(false)
  delete_open_run(second)
  if first.is_visible("Dismiss") { first.click("Dismiss") }
  enter(first, 6, :iron, "0.6")
  first.reload()
  expect (shown(first, 3, :iron), shown(first, 6, :iron)) == ("0.8123", "0.6")
  expect run_names(first) == [example_name] and first.browser_messages().is_empty()
}

// The warning, if it's all inside the window once everything has been dismissed and has timed out.
fn warning(tab: BrowserTab) -> Text? {
  wait(1m)
  dismiss_notices(tab)
  alert = css("[role=alert]", showing: "save")
  text = try tab.texts(alert).first()
  box = tab.bounding_box(alert)
  if box.y >= 0.0 and box.y + box.height <= 800.0 { text } else { none }
}

table Deed       | clashes: Bool {
  nothing        | false
  edit_other_run | false
  start_run      | false
  sign           | false
  edit_and_undo  | false
  edit_same_run  | true
  delete_it      | true
}

test "whatever another tab saves meanwhile, it's kept, and an entry here is saved or warned of" {
  set_time_limit(5m)
  deed = each(Deed.all)
  (first, second) = (open_tab("/"), open_tab("/"))
  start_run(second, "Old")
  first.set_storage_full(true)
  enter(first, 4, :sodium, "2.3")
  give_reason(first, 1)
  start_run(first, "Mine")
  expect warning(first) is not none

  first.set_storage_full(false)
  if deed is :sign | :edit_and_undo | :edit_same_run | :delete_it { pick(second, example_name) }
  match deed {
    :nothing => {}
    :edit_other_run | :edit_same_run | :edit_and_undo => enter(second, 2, :iron, "0.7")
    :start_run => start_run(second, "Theirs")
    :sign => sign_all(second, 4)
    :delete_it => delete_open_run(second)
  }

  if deed == :edit_and_undo { second.click("Undo") }
  theirs = stored_notebook(second)
  expect warning(first) is not none
  enter(first, 3, :iron, "0.6")
  expect notices(first).is_empty()
  if deed.clashes {
    expect warning(first) is some(text) and text.contains("can't save") and text.contains("reload")
    expect stored_notebook(first) == theirs
    return
  }

  expect warning(first) is none and shown(first, 3, :iron) == "0.6"
  expect shown(first, 2, :name) == "2 S-1"
  first.reload()
  pick(first, "Mine")
  expect (shown(first, 2, :name), shown(first, 3, :iron)) == ("2 S-1", "0.6")
  expect run_names(first).join(" ")
    == "Mine {if deed == :start_run { "Theirs " } else { "" }}Old {example_name}"
  pick(first, "Old")
  expect shown(first, 2, :iron) == if deed == :edit_other_run { "0.7" } else { "" }
  pick(first, example_name)
  expect shown(first, 4, :sodium) == "2.3"
  expect recorded(first).has("Made No. 0003 void.") == (deed == :sign)
  expect recorded(first)[0] == "Correction {if deed == :edit_and_undo { 3 } else { 1 }}"
  expect first.texts(css(".corrections .explanation"))
    == ["“Misread the printout” Ada, Mar 1, 2027"]
}

test "a tab that catches up while the storage is still full loses nothing, then or later" {
  (first, second) = (open_tab("/"), open_tab("/"))
  start_run(second, "Old")
  for (vial, iron) in [(2, "0.71"), (3, "0.72")] {
    first.set_storage_full(true)
    enter(first, vial, :iron, iron)
    first.set_storage_full(false)
    enter(second, vial, :iron, iron)
  }

  expect warning(first) is not none
  first.click("Try again")
  expect warning(first) is none
  pick(first, "Old")
  pick(second, example_name)
  for tab in [first, second] {
    expect (shown(tab, 2, :iron), shown(tab, 3, :iron)) == ("0.71", "0.72")
  }
}

test "a deletion that couldn't be saved doesn't take what another tab has entered since" {
  (first, second) = (open_tab("/"), open_tab("/"))
  start_run(second, "Old")
  first.set_storage_full(true)
  delete_open_run(first)
  first.set_storage_full(false)
  pick(second, example_name)
  enter(second, 2, :iron, "0.7")
  first.click("Try again")
  pick(first, example_name)
  expect warning(first) is none and shown(first, 2, :iron) == "0.7"
}

test "a reason that couldn't be saved doesn't replace one that another tab has given since" {
  first = open_tab("/")
  enter(first, 4, :sodium, "2")
  second = open_tab("/")
  first.set_storage_full(true)
  give_reason(first, 1, "Mine")
  first.set_storage_full(false)
  give_reason(second, 1, "Theirs")
  first.click("Try again")
  expect warning(first) is some(text) and text.starts_with("This tab can't save any more.")

  first.reload()
  open_screen(first, :corrections)
  expect first.texts(css(".corrections .explanation")) == ["“Theirs” Ada, Mar 1, 2027"]
}

test "a run that's deleted while unsaved doesn't come back when the tab catches up" {
  (first, second) = (open_tab("/"), open_tab("/"))
  first.set_storage_full(true)
  enter(first, 3, :iron, "0.8123")
  start_run(first, "Mine")
  enter(first, 2, :iron, "0.6")
  delete_open_run(first)
  first.set_storage_full(false)
  start_run(second, "Theirs")
  first.click("Try again")
  expect warning(first) is none and shown(first, 3, :iron) == "0.8123"
  expect run_names(second) == ["Theirs", example_name]
}

test "the browser asks before leaving, just while there's an entry that couldn't be saved" {
  tab = open_tab("/")
  enter(tab, 2, :iron, "0.7")
  tab.reload()
  expect tab.browser_messages().is_empty()

  tab.set_storage_full(true)
  enter(tab, 2, :iron, "0.71")
  tab.set_storage_full(false)
  enter(tab, 3, :iron, "0.81")
  tab.reload()
  expect tab.browser_messages().is_empty() and shown(tab, 2, :iron) == "0.71"

  tab.set_storage_full(true)
  enter(tab, 2, :iron, "0.7123")
  tab.reload()
  expect tab.browser_messages() == ["Leave site?"]
}

const not_saved = "Nothing was signed, since this browser couldn't save it. If its storage is full, delete an old run. Otherwise reload the page."

test "a signature that can't be saved issues nothing, so its number is never on two certificates" {
  tab = open_tab("/")
  sign_shown(tab)
  tab.set_storage_full(true)
  always(() => not tab.is_visible("No. 0002"), () => sign_all(tab, 3))
  expect tab.is_visible(not_saved) and not tab.is_visible("Issued 3 certificates.")
  expect first_numbers(tab) == ["No. 0001", "Not signed", "Not signed", "Not signed"]

  // It isn't slipped in with a later save, either.
  tab.set_storage_full(false)
  open_screen(tab, :bench)
  enter(tab, 6, :iron, "0.6")
  tab.reload()
  expect first_numbers(tab) == ["No. 0001", "Not signed", "Not signed", "Not signed"]
  sign_all(tab, 3)
  expect tab.is_visible("Issued 3 certificates.")
  expect first_numbers(tab) == ["No. 0001", "No. 0002", "No. 0003", "No. 0004"]
}

test "an unsaved entry outlasts a refused signature, and is saved with the next one" {
  tab = open_tab("/")
  tab.set_storage_full(true)
  enter(tab, 2, :iron, "0.871")
  expect tab.is_visible("Your changes couldn't be saved on this device.")
  sign_shown(tab)
  expect lines_in(tab, ".document :is(.serial, .amount)")[..2] == ["Draft", "6.52"]

  tab.set_storage_full(false)
  sign_shown(tab)
  tab.reload()
  open_screen(tab, :certificates)
  expect lines_in(tab, ".document :is(.serial, .amount)")[..2] == ["No. 0001", "6.52"]
}

test "a tab that has fallen behind can't issue a number that another tab has used" {
  (first, second) = (open_tab("/"), open_tab("/"))
  first.set_storage_full(true)
  enter(first, 6, :iron, "0.6")
  first.set_storage_full(false)
  show_certificate(second, "IC-103")
  sign_shown(second)

  sign_shown(first)
  for tab in [first, second] {
    expect first_numbers(tab) == ["No. 0002", "Not signed", "No. 0001", "Not signed"]
  }
}

test "nor can one that's unable to catch up" {
  (first, second) = (open_tab("/"), open_tab("/"))
  first.set_storage_full(true)
  enter(first, 6, :iron, "0.6")
  first.set_storage_full(false)
  enter(second, 7, :iron, "0.6")
  show_certificate(second, "IC-103")
  sign_shown(second)

  sign_shown(first)
  expect first.is_visible(not_saved) and first_numbers(first)[0] == "Not signed"
  first.reload()
  sign_shown(first)
  expect first_numbers(second) == ["No. 0002", "Not signed", "No. 0001", "Not signed"]
}
