import test_tabs { BrowserTab, css, open_tab }
import ./steps {
  Heading, add_product, add_reruns, amounts_at, cell, day_changes, enter, move, news, paste_at,
  recorded, shown, status_of, type_keys,
}

with test_tabs

fn statuses(tab: BrowserTab, heading: Heading) -> Text {
  List.filled_by(13, i => status_of(tab, i + 1, heading)).join(" ")
}

test "each reading is marked with what became of it" {
  tab = open_tab("/")
  expect statuses(tab, :calcium)
    == "passed within within within passed rerun rerun failed rerun passed rerun within passed"
  expect status_of(tab, 4, :sodium) == "outside"
  expect status_of(tab, 8, :iron) == "passed"
  expect Heading.all.map(heading => shown(tab, 11, heading))
    == ["11 IC-107", "Multigrain", "0.4979", "50", "×2", "1.094", "28.7", "4.312"]
}

test "a corrected control frees its samples, and is still there after a reload" {
  tab = open_tab("/")
  enter(tab, 8, :calcium, "9.62")
  tab.reload()
  expect statuses(tab, :calcium)
    == "passed within within within passed within within passed within passed rerun within passed"
}

test "clearing a control's reading holds back its samples" {
  tab = open_tab("/")
  tab.click(cell(1, :iron))
  tab.press("delete")
  expect statuses(tab, :iron).starts_with("waiting waiting waiting waiting passed within")
}

test "an entry that can't be right is refused, and none is rounded" {
  (heading, text) = each(
    (Heading.weight, "0"),
    (Heading.dilution, "0.5"),
    (Heading.iron, "0.7814912"),
    (Heading.iron, "ND"),
    (Heading.name, " "),
  )
  tab = open_tab("/")
  before = shown(tab, 2, heading)
  enter(tab, 2, heading, text)
  expect tab.count(css(".vials [aria-invalid=true]")) == 1
  tab.press("escape")
  expect shown(tab, 2, heading) == before
}

test "a sample can be renamed, but not to another's code" {
  tab = open_tab("/")
  enter(tab, 2, :name, " LOT 7 ")
  enter(tab, 3, :name, "lot 7")
  expect tab.is_visible("Another sample is already called lot 7, so nothing was changed.")
  expect (shown(tab, 2, :name), shown(tab, 3, :name)) == ("2 LOT 7", "3 IC-102")
}

test "another product brings its own serving and limits" {
  tab = open_tab("/")
  enter(tab, 4, :product, "Rice cereal, Meadowlark Foods")
  expect shown(tab, 4, :product) == "Rice cereal"
  expect status_of(tab, 4, :iron) == "outside"  // 3.28 mg, against a minimum of 4.5.
}

test "a block from a spreadsheet can be pasted over samples and controls together" {
  tab = open_tab("/")
  tab.click("Sample")
  tab.click("Control")
  paste_at(tab, 14, :weight, "0.5\t50\t5\t0.6\t12\t1\n\t\t\t1\t10\t5")
  expect (shown(tab, 14, :name), shown(tab, 15, :name)) == ("14 IC-109", "15 QC-6")
  expect (status_of(tab, 14, :sodium), status_of(tab, 15, :sodium)) == ("within", "passed")
}

test "two tabs keep each other's entries" {
  (first, second) = (open_tab("/"), open_tab("/"))
  first.double_click(cell(2, :iron))
  enter(second, 2, :calcium, "13")
  first.type(css(".vials input"), "0.8")
  first.press("enter")
  for tab in [first, second] {
    expect (shown(tab, 2, :iron), shown(tab, 2, :calcium)) == ("0.8", "13")
  }
}

test "in a short window, a click lands on its row and the keys keep the cursor in sight" {
  tab = open_tab("/")
  tab.resize(1280, 640)
  tab.click(cell(2, :iron))
  expect tab.texts(css(".inspector h2")) == ["IC-101 vial 2"]
  for _ in 0..11 { tab.press("down") }
  last = tab.bounding_box(cell(13, :iron))
  expect 0.0 <= last.y and last.y + last.height <= 641.0
}

test "moving a sample out from beside a failed control changes what it rests on" {
  tab = open_tab("/")
  move(tab, "IC-104", "IC-102")
  expect (shown(tab, 3, :name), status_of(tab, 3, :calcium)) == ("3 IC-104", "within")
}

test "an entry that's left without Enter is kept" {
  elsewhere = each("Vial 9, IC-106", "Results", "Sample", cell(9, :iron))
  tab = open_tab("/")
  tab.double_click(cell(2, :iron))
  tab.type(css(".vials input"), "0.7")
  tab.click(elsewhere)
  tab.click("Bench sheet")
  expect (shown(tab, 2, :iron), shown(tab, 9, :iron)) == ("0.7", "0.745")
}

test "every vial can be removed, and the run begun again" {
  tab = open_tab("/")
  for _ in 0..13 {
    tab.click("Remove")
    if tab.is_visible("Remove it") { tab.click("Remove it") }
  }

  expect tab.is_visible("There are no samples yet.")
  tab.click("Control")
  tab.click("Sample")
  expect tab.texts(css(".rack .name")) == ["QC-1", "S-1"]
}

test "the reason for a refusal is in sight, even when the end of the sheet isn't" {
  tab = open_tab("/")
  enter(tab, 2, :weight, "0")
  reason = css(".sheet > [role=status]:not(:empty)")
  expect tab.has_text(reason, "must be from 0.001 to 100 g")
  expect tab.is_visible("The dry cereal that was weighed, to 4 decimal places.")
  box = tab.bounding_box(reason)
  expect box.y + box.height <= 800.0
}

test "a moved vial keeps its day" {
  tab = open_tab("/")
  add_reruns(tab, day: "2027-01-11")
  move(tab, "IC-104 rerun", "IC-102")
  expect day_changes(tab) == ["3", "Jan 11, 2027", "4", "Jan 8, 2027", "15", "Jan 11, 2027"]
}

fn marked(tab: BrowserTab) -> List<Text> { tab.texts(css(".vials :is(td, th):has(.corrected)")) }

test "each corrected cell is marked, and the mark stays with its vial" {
  tab = open_tab("/")
  paste_at(tab, 2, :iron, "0.781\n0.812\n0.447")
  expect marked(tab) == ["0.812", "0.447"]
  paste_at(tab, 6, :name, "LOT 7\tMultigrain, Little Acorn\t0.5\t100\t2\t0.613\t11\t1")
  tab.click(cell(1, :name))
  tab.click("Sample after")
  enter(tab, 2, :weight, "0.4")
  tab.reload()
  expect marked(tab)
    == ["0.812", "0.447", "7 LOT 7", "Multigrain", "0.5000", "100", "×2", "11", "1"]
}

test "one refused reading refuses its paste, and the message says what a reading takes" {
  tab = open_tab("/")
  paste_at(tab, 2, :iron, "0.79\n{each("0.8123456", "ND")}")
  expect news(tab)
    == "Nothing was changed. In IC-102, Fe mg/L: must be a number within ±100,000 mg/L, with up to 6 decimal places. 0 stands for “not detected”."
  expect (shown(tab, 2, :iron), shown(tab, 3, :iron)) == ("0.781", "0.802")
  expect tab.is_disabled("Undo")
}

test "each other column says what it takes, whether the number was typed or pasted" {
  (heading, text, why) = each(
    (
      Heading.weight,
      "0.50123",
      "Weight g: must be from 0.001 to 100 g, with up to 4 decimal places.",
    ),
    (
      Heading.volume,
      "50.05",
      "Volume mL: must be from 1 to 10,000 mL, with up to 1 decimal place.",
    ),
    (
      Heading.dilution,
      "five",
      "Dilution: must be from 1 (undiluted) to 10,000, with up to 2 decimal places.",
    ),
  )
  tab = open_tab("/")
  paste_at(tab, 2, heading, text)
  expect news(tab) == "Nothing was changed. In IC-101, {why}"
  enter(tab, 2, heading, text)
  expect news(tab) == why and tab.is_disabled("Undo")
}

test "zeros at the end of a number are taken, and change nothing" {
  tab = open_tab("/")
  enter(tab, 2, :iron, "0.78100000")
  enter(tab, 2, :weight, "0.501200")
  expect tab.count(css(".vials input")) == 0
  paste_at(tab, 2, :weight, "0.501200\t50.000\t5.0000\t0.78100000")
  expect not news(tab).contains("must be") and tab.is_disabled("Undo")

  paste_at(tab, 2, :weight, "0.600000\t25.000\t2.5000\t0.70000000")
  expect [Heading.weight, :volume, :dilution, :iron].map(it => shown(tab, 2, it))
    == ["0.6000", "25", "×2.5", "0.7"]
}

test "a dilution is taken as the sheet shows it, or with an x" {
  tab = open_tab("/")
  if each(true, false) { paste_at(tab, 2, :dilution, "×4") } else { enter(tab, 2, :dilution, "x4") }
  expect shown(tab, 2, :dilution) == "×4"
  expect amounts_at(tab, 2)[..2] == ["4.67 mg", "81.5 mg"]

  for text in ["×0.5", "0.5"] {
    paste_at(tab, 2, :dilution, text)
    expect news(tab).contains("must be from 1 (undiluted)") and shown(tab, 2, :dilution) == "×4"
  }
}

test "a product is taken by its name alone, until another has that name" {
  tab = open_tab("/")
  paste_at(tab, 2, :product, "Multigrain")
  expect (amounts_at(tab, 2)[0], status_of(tab, 2, :iron)) == ("9.74 mg", "outside")
  expect tab.is_visible("Multigrain for Little Acorn, 25 g a serving.")

  add_product(tab, each("Multigrain", "MULTIGRAIN"), "Meadowlark Foods")
  paste_at(tab, 3, :product, "Multigrain\t0.6")
  expect news(tab)
    == "Nothing was changed. In IC-102, Product: more than one product has that name, so give the customer too, after a comma."
  expect (shown(tab, 3, :product), shown(tab, 3, :weight)) == ("Rice cereal", "0.4987")

  paste_at(tab, 3, :product, "Multigrain, Little Acorn")
  expect tab.is_visible("Multigrain for Little Acorn, 25 g a serving.")
}

test "a name isn't taken for another that's nearly the same" {
  tab = open_tab("/")
  add_product(tab, "Crème", "Acme")
  add_product(tab, "Creme", "Bolt")
  add_product(tab, "Crème, fine", "Cove")
  for (name, customer) in [("Creme", "Bolt"), ("Crème", "Acme"), ("Crème, fine", "Cove")] {
    paste_at(tab, 2, :product, name)
    expect tab.is_visible("{name} for {customer}, 30 g a serving.")
  }

  paste_at(tab, 2, :product, "Rice")
  expect news(tab) == "Nothing was changed. In IC-101, Product: This isn't one of the choices."
}

test "a product is still listed once, and copied, with its customer" {
  tab = open_tab("/")
  tab.click(cell(2, :product))
  tab.press("control+c")
  expect tab.copied() is some(text) and text.contains("Rice cereal, Meadowlark Foods")
  tab.press("m")
  tab.press("enter")
  expect shown(tab, 2, :product) == "Multigrain"
  tab.press("enter")
  expect tab.texts(css("[role=option]")) == [
    "Rice cereal, Meadowlark Foods",
    "Oat & banana, Meadowlark Foods",
    "Multigrain, Little Acorn",
  ]
}

test "a row can be typed with Tab between its cells, and each column has its own hint" {
  tab = open_tab("/")
  hint = css("hgroup .wide-only")
  tab.click(cell(2, :product))
  for (text, its_hint) in [
    ("oat", "Type its name, or choose from the list."),
    ("0.6", "The dry cereal that was weighed, to 4 decimal places."),
    ("25", "The volume that it was made up to, to 1 decimal place."),
    ("x10", "The total dilution after that, as a number. 1 is undiluted."),
    ("0.8", "Up to 6 decimal places. Enter 0 for “not detected”."),
  ] {
    type_keys(tab, text)
    expect tab.texts(hint) == [its_hint]
    tab.press("tab")
  }

  expect tab.texts(hint) == ["Choose a cell and type, or paste a block from a spreadsheet."]
  expect shown(tab, 2, :product) == "Oat & banana"
  expect amounts_at(tab, 2) == ["6.67 mg", "114 mg", "3.43 mg"]
  nothing = "Cleared no failure."
  expect recorded(tab).filter(it => not it.starts_with("Vial")) == [
    "Correction 5",
    nothing,
    "Correction 4",
    "Cleared: IC-101's iron was 3.25 mg, outside its limits.",
    "Cleared: IC-101's calcium was 56.8 mg, outside its limits.",
    "Correction 3",
    nothing,
    "Correction 2",
    nothing,
    "Correction 1",
    nothing,
  ]
  expect tab.texts(css(".corrections tr:has(.badge.warning) .serial strong")) == ["Correction 4"]
}
