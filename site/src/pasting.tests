import test_tabs { BrowserTab, css, open_tab }
import ./steps { Heading, add_reruns, amounts_at, cell, move, paste_at, shown, status_of }

with test_tabs

// A dash stands for a blank line.
fn paste_down(tab: BrowserTab, vial: Int, heading: Heading, numbers: Str) {
  paste_at(tab, vial, heading, numbers.replace(" ", "\n").replace("-", ""))
}

test "a rerun keeps the dilution that's pasted for it, when its vial gets another" {
  tab = open_tab("/")
  add_reruns(tab)
  paste_down(tab, 9, :dilution, "4.5 - 2 5 - - 5 5 5")
  expect (shown(tab, 9, :dilution), shown(tab, 17, :dilution)) == ("×4.5", "×5")
  paste_down(tab, 14, :calcium, "10.1 12.9 12.4 19 14.6 9.9")
  expect (amounts_at(tab, 17), status_of(tab, 17, :calcium)) == (["142 mg"], "outside")
}

test "and its volume" {
  tab = open_tab("/")
  add_reruns(tab)
  paste_down(tab, 9, :volume, "45 - 50 50 - - 50 50 50")
  expect (shown(tab, 9, :volume), shown(tab, 17, :volume)) == ("45", "50")
}

test "copying the sheet onto itself changes nothing, and its reruns still follow" {
  tab = open_tab("/")
  add_reruns(tab)
  saved = tab.stored(:unsent, "notebook")
  tab.click(cell(1, :name))
  tab.press("control+shift+end")
  tab.press("control+c")
  copied = tab.copied() else ""
  expect copied.lines().size == 19
  paste_at(tab, 1, :name, copied)
  expect tab.stored(:unsent, "notebook") == saved
  paste_at(tab, 9, :dilution, "4.5")
  expect shown(tab, 17, :dilution) == "×4.5"
}
