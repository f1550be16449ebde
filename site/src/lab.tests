import test_tabs { BrowserTab, css, open_tab }
import ./steps {
  add_reruns, correct_day, enter, notices, open_screen, paste_at, press_remove, stored_notebook,
  shown, sign_shown, unheard, store_notebook,
}

with test_tabs

test "a paste is undone and redone as one step, by the buttons or the keys" {
  tab = open_tab("/")
  expect tab.is_disabled("Undo")
  paste_at(tab, 2, :iron, "0.7\n0.9")
  tab.click("Undo")
  expect (shown(tab, 2, :iron), shown(tab, 3, :iron)) == ("0.781", "0.802")
  expect tab.is_disabled("Undo")
  tab.press("control+shift+z")
  expect (shown(tab, 2, :iron), shown(tab, 3, :iron)) == ("0.7", "0.9")
  tab.press("control+z")
  expect shown(tab, 2, :iron) == "0.781"
}

test "undoing a slip puts its certificate back in force, and never takes back a signature" {
  tab = open_tab("/")
  sign_shown(tab)
  open_screen(tab, :bench)
  press_remove(tab, 2)
  open_screen(tab, :certificates)
  expect tab.count(css(".choice"), showing: "Void") == 1
  tab.click("Undo")
  expect tab.texts(css(".document .serial")) == ["No. 0001"]
  expect tab.is_disabled("Undo")
}

test "Undo can't erase another tab's entry" {
  (first, second) = (open_tab("/"), open_tab("/"))
  enter(first, 2, :iron, "0.7")
  expect first.is_enabled("Undo")
  enter(second, 3, :iron, "0.9")
  expect first.is_disabled("Undo")
}

const outdated = "Another tab had changed this run, so that wasn't done. Look again."

// Another tab finds that QC-2 failed for iron, while this one is frozen and doesn't hear of it.
fn fail_control_unheard(tab: BrowserTab) { unheard(tab, other => enter(other, 5, :iron, "0.5")) }

test "a tab that was frozen can't erase a failed control that was entered meanwhile" {
  tab = open_tab("/")
  fail_control_unheard(tab)
  enter(tab, 12, :iron, "0.65")
  expect shown(tab, 5, :iron) == "0.5"
  expect tab.is_visible(outdated)

  enter(tab, 12, :iron, "0.65")
  tab.reload()
  expect (shown(tab, 5, :iron), shown(tab, 12, :iron)) == ("0.5", "0.65")
}

type Way = entry | paste | undo | redo | sample | control | removal | reruns | day | method

test "nor by any other way of changing a run" {
  set_time_limit(2m)
  way = each(Way.all)
  tab = open_tab("/")
  for reading in ["0.7", "0.8"] { enter(tab, 2, :iron, reading) }
  tab.click("Undo")
  fail_control_unheard(tab)
  theirs = stored_notebook(tab)
  match way {
    :entry => enter(tab, 12, :iron, "0.65")
    :paste => paste_at(tab, 11, :iron, "1\n0.65")
    :undo => tab.click("Undo")
    :redo => tab.click("Redo")
    :sample => tab.click("Sample")
    :control => tab.click("Control")
    :removal => tab.click("Remove")
    :reruns => add_reruns(tab)
    :day => correct_day(tab, 5, "2027-01-09")
    :method => {
      open_screen(tab, :setup)
      tab.click("Edit the method for iron")
      tab.type("Control tolerance, ±%", "12")
      tab.click("Save")
    }
  }

  expect stored_notebook(tab) == theirs
  unkept = "Vial 12: “0.65” wasn't kept for IC-108's iron, which is still 0.634."
  expect notices(tab) == if way == :entry { [Text(unkept), outdated] } else { [Text(outdated)] }
  expect tab.is_disabled("Undo") and tab.is_disabled("Redo")
}

test "saved data that can't be read is reported, and isn't lost at the next save" {
  tab = open_tab("/")
  store_notebook(tab, "damaged")
  expect tab.has_text(css(".alert"), "couldn't be read")
  enter(tab, 2, :iron, "0.7")
  expect tab.stored(:unsent, "notebook.unread") == "damaged"
}
