import random
import test_tabs { BrowserTab, css, open_tab, wait }
import ./steps {
  Heading, add_product, add_reruns, amounts_at, cell, enter, move, news, notices, open_screen,
  paste_at, stored_notebook, shown, status_of, unheard,
}

with test_tabs

// A dash stands for a blank line.
fn paste_down(tab: BrowserTab, vial: Int, heading: Heading, numbers: Str) {
  paste_at(tab, vial, heading, numbers.replace(" ", "\n").replace("-", ""))
}

test "a rerun keeps the dilution that's pasted for it, when its vial gets another" {
  tab = open_tab("/")
  add_reruns(tab)
  paste_down(tab, 9, :dilution, "4.5 - 2 5 - - 5 5 5")
  expect (shown(tab, 9, :dilution), shown(tab, 17, :dilution)) == ("×4.5", "×5")
  paste_down(tab, 14, :calcium, "10.1 12.9 12.4 19 14.6 9.9")
  expect (amounts_at(tab, 17), status_of(tab, 17, :calcium)) == (["142 mg"], "outside")
}

test "and its volume" {
  tab = open_tab("/")
  add_reruns(tab)
  paste_down(tab, 9, :volume, "45 - 50 50 - - 50 50 50")
  expect (shown(tab, 9, :volume), shown(tab, 17, :volume)) == ("45", "50")
}

fn copy_sheet(tab: BrowserTab) -> Text {
  tab.click(cell(1, :name))
  tab.press("control+shift+end")
  tab.press("control+c")
  tab.copied() else panic("nothing was copied")
}

test "copying the sheet onto itself changes nothing, and its reruns still follow" {
  tab = open_tab("/")
  add_reruns(tab)
  saved = stored_notebook(tab)
  copied = copy_sheet(tab)
  expect copied.lines().size == 19
  paste_at(tab, 1, :name, copied)
  expect stored_notebook(tab) == saved
  paste_at(tab, 9, :dilution, "4.5")
  expect shown(tab, 17, :dilution) == "×4.5"
}

test "whatever a vial and its rerun are pasted, in either order, each has its own number" {
  set_time_limit(4m)
  (place, vial, rerun) = each(("QC-4", 9, 10), ("QC-3", 10, 8))
  tab = open_tab("/")
  add_reruns(tab)
  move(tab, "IC-106 rerun", place)
  tab.reload()
  for (heading, had, new, other, later) in [
    (Heading.weight, "0.5008", "0.6000", "0.7000", "0.8000"),
    (Heading.volume, "50", "45", "40", "35"),
    (Heading.dilution, "×5", "×4.5", "×4", "×3"),
  ] {
    for (for_vial, for_rerun) in [(new, had), (new, new), (new, other), (had, other)] {
      lines = if vial < rerun { "- {for_vial} {for_rerun}" } else { "{for_rerun} - {for_vial}" }
      paste_down(tab, 8, heading, lines)
      expect (shown(tab, vial, heading), shown(tab, rerun, heading)) == (for_vial, for_rerun)

      // It goes on following just if it was given its vial's number.
      paste_at(tab, vial, heading, later)
      expect shown(tab, rerun, heading) == if for_rerun == for_vial { later } else { for_rerun }
      for _ in 0..2 { tab.press("control+z") }
      wait(6s)  // The notices go, which would otherwise pile up over the sheet.
    }
  }
}

fn row_text(tab: BrowserTab, vial: Int) -> Text {
  Heading.all.map(it => shown(tab, vial, it)).join("|")
}

const on_a_control =
  "Vial 5 is a control, QC-2, but the paste gives it a sample's row, so nothing was changed."

test "a sample's row isn't taken as a control's, though a control's is" {
  tab = open_tab("/")
  paste_at(tab, 5, :name, "A4\tMultigrain\t0.5\t50\t5\t0.95\t10\t5")
  paste_at(tab, 5, :product, "Multigrain\t0.5\t50\t5\t0.95\t10\t5")
  expect row_text(tab, 5) == "5 QC-2|Control||||0.981|9.64|5.09"
  expect notices(tab) == [on_a_control, on_a_control] and tab.is_disabled("Undo")

  paste_at(tab, 5, :name, "CCV-2\tControl\t1\t1\t1\t0.95\t10\t5")
  expect row_text(tab, 5) == "5 CCV-2|Control||||0.95|10|5"
}

test "a column of products can still be pasted across a control" {
  tab = open_tab("/")
  paste_at(tab, 4, :product, "Rice cereal\nRice cereal\nRice cereal")
  expect [4, 5, 6].map(it => shown(tab, it, :product)) == ["Rice cereal", "Control", "Rice cereal"]
}

test "a paste is refused, whole, just if a control gets a product with a name or a reading" {
  set_time_limit(4m)
  tab = open_tab("/")
  add_product(tab, "Multigrain", "Meadowlark Foods")
  tab.reload()
  for (product, is_the_runs) in [
    (" RICE cereal", true),
    ("Multigrain", true),
    ("Multigrain, Little Acorn", true),
    ("Rice", false),
    ("", false),
  ] {
    for (name, sodium) in [("A4", ""), ("", "5"), ("", "")] {
      // A line that has a name stops at the product, and one that hasn't begins there.
      if name.is_empty() {
        paste_at(tab, 4, :product, "Oat & banana\n{product}\t1\t1\t1\t\t\t{sodium}")
      } else {
        paste_at(tab, 4, :name, "A3\tOat & banana\n{name}\t{product}")
      }

      is_refused = is_the_runs and (name, sodium) != ("", "")
      expect notices(tab).has(on_a_control) == is_refused
      expect shown(tab, 4, :product) == if is_refused { "Multigrain" } else { "Oat & banana" }
      expect tab.is_disabled("Undo") == is_refused
      tab.press("control+z")
      wait(1m)
    }
  }
}

// Vials 15 to 18 are then the reruns of IC-104 to IC-107, between two controls that have passed.
fn open_with_reruns() -> BrowserTab {
  tab = open_tab("/")
  add_reruns(tab)
  paste_down(tab, 14, :calcium, "10.1 - - - - 9.9")
  wait(6s)
  tab
}

// Semicolons part the cells.
fn paste_rows(tab: BrowserTab, vial: Int, heading: Heading, lines: Str) {
  paste_at(tab, vial, heading, lines.replace(";", "\t"))
}

// Those of IC-105 and IC-106.
fn standings(tab: BrowserTab) -> List<Text> {
  open_screen(tab, :results)
  tab.texts(css(".standing"))[4..6]
}

const oat_numbers = "0.4994;50;5;;17"
const rice_row = "IC-106;Rice cereal;0.5008;50;5;;13.3"

test "two reruns' rows aren't taken in the other order" {
  tab = open_with_reruns()
  saved = stored_notebook(tab)
  paste_rows(tab, 16, :name, "{rice_row}\nIC-105;Oat & banana;{oat_numbers}")
  expect stored_notebook(tab) == saved
  expect notices(tab)
    == ["Vial 16 is IC-105's rerun, but the paste gives it IC-106's row, so nothing was changed."]
  expect standings(tab) == ["Waiting", "Waiting"]
}

test "in their own order they are, however the code and the product are written" {
  label =
    each("IC-105;Oat & banana", "ic-105;OAT & BANANA", "IC-105;Oat & banana, Meadowlark Foods", ";")
  tab = open_with_reruns()
  paste_rows(tab, 16, :name, "{label};{oat_numbers}\n{rice_row}")
  expect (amounts_at(tab, 16), amounts_at(tab, 17)) == (["170 mg"], ["99.6 mg"])
  expect standings(tab) == ["Does not conform", "Conforms"]
}

test "a rerun takes no number with another code, a label or another product" {
  tab = open_with_reruns()
  saved = stored_notebook(tab)
  for (heading, line, what) in [
    (Heading.name, "IC-104;Oat & banana;0.5021;50;5;;12.9", "IC-104's row"),
    (Heading.name, "IC-105 R;;0.4994", "IC-105 R's row"),
    (Heading.name, "QC-7;;;;;;9.9", "QC-7's row"),
    (
      Heading.product,
      "Rice cereal;0.5008;50;5;;13.3",
      "the product “Rice cereal” in place of “Oat & banana, Meadowlark Foods”",
    ),
  ] {
    paste_rows(tab, 16, heading, line)
    expect stored_notebook(tab) == saved
    expect notices(tab)
      == ["Vial 16 is IC-105's rerun, but the paste gives it {what}, so nothing was changed."]
    wait(6s)
  }
}

test "numbers alone go to a rerun by position, and codes alone can't be edited" {
  tab = open_with_reruns()
  paste_rows(tab, 16, :weight, oat_numbers)
  expect amounts_at(tab, 16) == ["170 mg"]

  saved = stored_notebook(tab)
  paste_down(tab, 15, :name, "A B")
  expect stored_notebook(tab) == saved and notices(tab).is_empty()
  expect news(tab) == "Changed 0 cells. 2 cells can't be edited."
}

test "one paste can correct a code in both of its rows" {
  tab = open_with_reruns()
  paste_at(tab, 1, :name, copy_sheet(tab).replace("IC-104", "IC-204"))
  expect (shown(tab, 6, :name), shown(tab, 15, :name)) == ("6 IC-204", "15 IC-204 rerun")
}

test "but it can't give a rerun to another code than its row has" {
  tab = open_with_reruns()
  saved = stored_notebook(tab)
  var lines: List<Text> = copy_sheet(tab).lines().map(it => Text(it))
  lines.swap(5, 6)
  paste_at(tab, 1, :name, lines.join("\n"))
  expect stored_notebook(tab) == saved
  expect notices(tab) == [
    "Vial 15 is IC-104's rerun, and would become IC-105's, but the paste gives it IC-104's row, so nothing was changed.",
  ]
}

// What a paste leaves a sample with, the texts that give it that in its first vial's row, and those
// that then go with a number in its rerun's.
data Naming { given: List<Text>, own: List<Text> }

const codes = [
  Naming { given: ["IC-105"], own: ["", " ", "IC-105", " ic-105 "] },
  Naming { given: ["IC-205", " ic-205"], own: ["", " ", "Ic-205"] },
]

const products = [
  Naming {
    given: ["", "Oat & banana"],
    own: ["", " ", "OAT & BANANA ", "oat & banana, meadowlark foods"],
  },
  Naming {
    given: ["multigrain, little acorn"],
    own: ["", " ", "Multigrain", "Multigrain, Little Acorn"],
  },
  Naming {
    given: [" RICE cereal"],
    own: ["", " ", "Rice cereal", "Rice cereal, Meadowlark Foods"],
  },
]

fn draw<T: Copy>(edit rng: random.Rng, choices: [T]) -> T { choices[rng.below(choices.size)] }

// Half of the time it's sure to be one of the sample's own.
fn draw_label(edit rng: random.Rng, naming: Naming, all: [Naming], others: [Text]) -> Text {
  if rng.chance(0.5) { return draw(edit rng, naming.own) }
  draw(edit rng, all.flat_map(it => it.own) + others)
}

test "a paste is refused, whole, just if a rerun gets a number with a label that isn't its own" {
  set_time_limit(5m)
  var rng = random.new(each(1, 2, 3)), refusals = 0
  tab = open_with_reruns()
  add_product(tab, "Multigrain", "Meadowlark Foods")
  between = copy_sheet(tab).lines()[7..14].join("\n")
  for _ in 0..25 {
    has_first = rng.chance(0.6)
    code = if has_first { draw(edit rng, codes) } else { codes[0] }
    product = if has_first { draw(edit rng, products) } else { products[0] }
    code_label = draw_label(edit rng, code, codes, ["IC-106", "IC-105 R", "IC-10"])
    product_label =
      draw_label(edit rng, product, products, ["Oat", "Control", "Multigrain, Meadowlark Foods"])

    // Each of the six columns may have the number, or none of them.
    column = rng.below(7)
    numbers = List.filled_by(6, i => if i == column { "2" } else { " " }).join(";")

    // IC-104's rerun comes before, and shows whether any of the paste was taken.
    last_two = ";;0.5021;50;5;;12.9;\n{code_label};{product_label};{numbers}"
    saved = stored_notebook(tab)
    if has_first {
      first =
        "{draw(edit rng, code.given)};{draw(edit rng, product.given)};0.4994;50;5;0.588;11.02;1.107"
      paste_rows(tab, 7, :name, "{first}\n{between}\n{last_two}")
    } else {
      paste_rows(tab, 15, :name, last_two)
    }

    is_refused = column < 6 and not (code.own.has(code_label) and product.own.has(product_label))
    expect notices(tab).any(it => it.starts_with("Vial 16 is IC-105's rerun")) == is_refused
    if is_refused {
      expect stored_notebook(tab) == saved
      refusals += 1
    } else {
      expect shown(tab, 15, :calcium) == "12.9"
      tab.press("control+z")
    }

    wait(6s)
  }

  expect 5 <= refusals <= 20
}

fn says_cells_changed(tab: BrowserTab) -> Bool { tab.screen().contains("Changed") }

test "a paste that's refused for its code doesn't say that it changed cells" {
  tab = open_tab("/")
  paste_rows(tab, 2, :name, "IC-102;Multigrain;0.6")
  expect row_text(tab, 2) == "2 IC-101|Rice cereal|0.5012|50|×5|0.781|13.62|0.412"
  expect tab.is_disabled("Undo")
  expect notices(tab) == ["Another sample is already called IC-102, so nothing was changed."]
  for _ in 0..2 {
    expect news(tab) == "Nothing was changed." and not says_cells_changed(tab)
    wait(1m)
  }
}

test "nor is an earlier paste's count left standing" {
  tab = open_tab("/")
  paste_down(tab, 2, :iron, "0.7 0.8")
  expect news(tab) == "Changed 2 cells" and says_cells_changed(tab)
  paste_rows(tab, 5, :name, "A4;Multigrain;0.5")
  expect news(tab) == "Nothing was changed." and not says_cells_changed(tab)
}

test "a blank product that isn't kept isn't counted" {
  tab = open_tab("/")
  paste_rows(tab, 2, :name, "IC-201;;0.6")
  expect row_text(tab, 2) == "2 IC-201|Rice cereal|0.6000|50|×5|0.781|13.62|0.412"
  expect notices(tab).has("A sample has to have a product, so the blank wasn't kept for IC-101's.")
  expect news(tab) == "Changed 2 cells"
}

table texts_for(heading: Heading) -> List<Text> {
  :name     => ["IC-104", " IC-105 ", "IC-204", "QC-2 ", "Lot 7"]
  :product  => ["", "", "oat & banana", "Multigrain"]
  :weight   => ["", "0.5021", "0.6", "0.7"]
  :volume   => ["", "50", "50.0", "40"]
  :dilution => ["", "5", "x4", "five"]
  else      => ["", "1", "2", "3"]
}

fn draw_block(edit rng: random.Rng, from: Heading) -> Text {
  headings = Heading.all[Int(from)..]
  width = rng.between(1, min(3, headings.size))
  var lines = ""
  for _ in 0..rng.between(1, 2) {
    lines += headings[..width].map(it => draw(edit rng, texts_for(it))).join("\t") + "\n"
  }

  lines
}

fn all_cells(tab: BrowserTab) -> List<Text> { tab.texts(css(".vials tr[aria-rowindex] > *")) }

test "whatever is pasted or deleted, the line counts the cells that changed, or says that none did" {
  set_time_limit(5m)
  var rng = random.new(each(1, 2, 3)), refusals = 0
  tab = open_with_reruns()
  tab.resize(1280, 1400)
  for _ in 0..30 {
    (vial, heading) = (draw(edit rng, [5, 6, 6, 7, 15, 19]), draw(edit rng, Heading.all[..6]))
    (saved, before) = (stored_notebook(tab), all_cells(tab))
    if rng.chance(0.2) {
      tab.click(cell(vial, heading))
      for key in ["shift+right", draw(edit rng, ["delete", "backspace"])] { tab.press(key) }
    } else {
      paste_at(tab, vial, heading, draw_block(edit rng, heading))
    }

    after = all_cells(tab)
    expect after.size == 20 * 8
    if tab.screen().lower_ascii().contains("nothing was") {
      expect stored_notebook(tab) == saved and not says_cells_changed(tab)
      refusals += 1
    } else {
      changed = List.filled_by(after.size, i => after[i] != before[i]).count(it => it)
      expect news(tab).cut('.').0 == "Changed {changed.with_noun("cell", "cells")}"
    }

    wait(6s)
  }

  expect 3 <= refusals <= 20
}

test "nor does it count a paste that another tab's change holds back" {
  tab = open_tab("/")
  unheard(tab, other => enter(other, 5, :iron, "0.5"))
  paste_down(tab, 2, :iron, "0.7 0.8")
  expect news(tab) == "Nothing was changed." and shown(tab, 2, :iron) == "0.781"
}

test "the line counts what a paste carries over, and what it couldn't give, until there's other news" {
  tab = open_with_reruns()
  paste_at(tab, 1, :name, copy_sheet(tab).replace("IC-104", "IC-204"))
  expect news(tab) == "Changed 2 cells"
  tab.press("control+c")
  expect news(tab).starts_with("Copied") and not says_cells_changed(tab)

  paste_rows(tab, 15, :iron, "0.6;12.9;0.9")
  expect news(tab) == "Changed 1 cell. 2 cells can't be edited."
  enter(tab, 2, :iron, "0.7")
  expect news(tab).is_empty()
}

test "Delete clears its whole block, but for the product, and isn't taken with Control" {
  tab = open_tab("/")
  tab.click(cell(2, :product))
  for key in ["shift+right", "shift+right", "shift+down", "control+delete"] { tab.press(key) }
  expect tab.is_disabled("Undo")
  tab.press("delete")
  expect row_text(tab, 2) == "2 IC-101|Rice cereal|||×5|0.781|13.62|0.412"
  expect row_text(tab, 3) == "3 IC-102|Rice cereal|||×5|0.802|14.1|0.063"
  expect news(tab) == "Changed 4 cells"
}

test "a paste that doesn't fit changes nothing, and nor does Delete on a whole row" {
  tab = open_tab("/")
  paste_down(tab, 2, :iron, "0.7 0.8")
  paste_down(tab, 12, :iron, "0.1 0.2 0.3")
  expect news(tab) == "Nothing was pasted, since it doesn't fit here."
  expect (shown(tab, 12, :iron), shown(tab, 13, :iron)) == ("0.634", "0.993")

  tab.click(cell(2, :name))
  for key in ["shift+end", "delete"] { tab.press(key) }
  expect tab.count(css(".vials [aria-selected=true]")) == 8
  expect news(tab) == "Nothing was changed. In IC-101, Vial: This can't be blank."
  expect row_text(tab, 2) == "2 IC-101|Rice cereal|0.5012|50|×5|0.7|13.62|0.412"
}
