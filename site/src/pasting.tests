import test_tabs { BrowserTab, css, open_tab, wait }
import ./steps {
  Heading, add_product, add_reruns, amounts_at, cell, move, notices, paste_at, shown, status_of,
}

with test_tabs

// A dash stands for a blank line.
fn paste_down(tab: BrowserTab, vial: Int, heading: Heading, numbers: Str) {
  paste_at(tab, vial, heading, numbers.replace(" ", "\n").replace("-", ""))
}

test "a rerun keeps the dilution that's pasted for it, when its vial gets another" {
  tab = open_tab("/")
  add_reruns(tab)
  paste_down(tab, 9, :dilution, "4.5 - 2 5 - - 5 5 5")
  expect (shown(tab, 9, :dilution), shown(tab, 17, :dilution)) == ("×4.5", "×5")
  paste_down(tab, 14, :calcium, "10.1 12.9 12.4 19 14.6 9.9")
  expect (amounts_at(tab, 17), status_of(tab, 17, :calcium)) == (["142 mg"], "outside")
}

test "and its volume" {
  tab = open_tab("/")
  add_reruns(tab)
  paste_down(tab, 9, :volume, "45 - 50 50 - - 50 50 50")
  expect (shown(tab, 9, :volume), shown(tab, 17, :volume)) == ("45", "50")
}

test "copying the sheet onto itself changes nothing, and its reruns still follow" {
  tab = open_tab("/")
  add_reruns(tab)
  saved = tab.stored(:unsent, "notebook")
  tab.click(cell(1, :name))
  tab.press("control+shift+end")
  tab.press("control+c")
  copied = tab.copied() else ""
  expect copied.lines().size == 19
  paste_at(tab, 1, :name, copied)
  expect tab.stored(:unsent, "notebook") == saved
  paste_at(tab, 9, :dilution, "4.5")
  expect shown(tab, 17, :dilution) == "×4.5"
}

test "whatever a vial and its rerun are pasted, in either order, each has its own number" {
  set_time_limit(4m)
  (place, vial, rerun) = each(("QC-4", 9, 10), ("QC-3", 10, 8))
  tab = open_tab("/")
  add_reruns(tab)
  move(tab, "IC-106 rerun", place)
  tab.reload()
  for (heading, had, new, other, later) in [
    (Heading.weight, "0.5008", "0.6000", "0.7000", "0.8000"),
    (Heading.volume, "50", "45", "40", "35"),
    (Heading.dilution, "×5", "×4.5", "×4", "×3"),
  ] {
    for (for_vial, for_rerun) in [(new, had), (new, new), (new, other), (had, other)] {
      lines = if vial < rerun { "- {for_vial} {for_rerun}" } else { "{for_rerun} - {for_vial}" }
      paste_down(tab, 8, heading, lines)
      expect (shown(tab, vial, heading), shown(tab, rerun, heading)) == (for_vial, for_rerun)

      // It goes on following just if it was given its vial's number.
      paste_at(tab, vial, heading, later)
      expect shown(tab, rerun, heading) == if for_rerun == for_vial { later } else { for_rerun }
      for _ in 0..2 { tab.press("control+z") }
      wait(6s)  // The notices go, which would otherwise pile up over the sheet.
    }
  }
}

fn row_text(tab: BrowserTab, vial: Int) -> Text {
  Heading.all.map(it => shown(tab, vial, it)).join("|")
}

const on_a_control =
  "Vial 5 is a control, QC-2, but the paste gives it a sample's row, so nothing was changed."

test "a sample's row isn't taken as a control's, though a control's is" {
  tab = open_tab("/")
  paste_at(tab, 5, :name, "A4\tMultigrain\t0.5\t50\t5\t0.95\t10\t5")
  paste_at(tab, 5, :product, "Multigrain\t0.5\t50\t5\t0.95\t10\t5")
  expect row_text(tab, 5) == "5 QC-2|Control||||0.981|9.64|5.09"
  expect notices(tab) == [on_a_control, on_a_control] and tab.is_disabled("Undo")

  paste_at(tab, 5, :name, "CCV-2\tControl\t1\t1\t1\t0.95\t10\t5")
  expect row_text(tab, 5) == "5 CCV-2|Control||||0.95|10|5"
}

test "a column of products can still be pasted across a control" {
  tab = open_tab("/")
  paste_at(tab, 4, :product, "Rice cereal\nRice cereal\nRice cereal")
  expect [4, 5, 6].map(it => shown(tab, it, :product)) == ["Rice cereal", "Control", "Rice cereal"]
}

test "a paste is refused, whole, just if a control gets a product with a name or a reading" {
  set_time_limit(4m)
  tab = open_tab("/")
  add_product(tab, "Multigrain", "Meadowlark Foods")
  tab.reload()
  for (product, is_the_runs) in [
    (" RICE cereal", true),
    ("Multigrain", true),
    ("Multigrain, Little Acorn", true),
    ("Rice", false),
    ("", false),
  ] {
    for (name, sodium) in [("A4", ""), ("", "5"), ("", "")] {
      // A line that has a name stops at the product, and one that hasn't begins there.
      if name.is_empty() {
        paste_at(tab, 4, :product, "Oat & banana\n{product}\t1\t1\t1\t\t\t{sodium}")
      } else {
        paste_at(tab, 4, :name, "A3\tOat & banana\n{name}\t{product}")
      }

      is_refused = is_the_runs and (name, sodium) != ("", "")
      expect notices(tab).has(on_a_control) == is_refused
      expect shown(tab, 4, :product) == if is_refused { "Multigrain" } else { "Oat & banana" }
      expect tab.is_disabled("Undo") == is_refused
      tab.press("control+z")
      wait(1m)
    }
  }
}
