// The worked example in README.md, step by step.
import test_tabs { css, open_tab }
import ./steps { add_reruns, cell, lines_in, open_screen, show_certificate, sign_all, type_keys }

with test_tabs

test "the example run goes from its failed control to eight signed certificates" {
  tab = open_tab("/")
  expect tab.is_visible("4 of 8 samples complete (1 outside limits), 4 to rerun.")
  tab.click(cell(8, :name))
  expect tab.is_visible("It rules out IC-104, IC-105 and IC-106.")

  add_reruns(tab)
  expect tab.texts(css(".vials .vial-name"))[13..].join(", ")
    == "14 QC-6, 15 IC-104 rerun, 16 IC-105 rerun, 17 IC-106 rerun, 18 IC-107 rerun, 19 QC-7"
  tab.click(cell(14, :calcium))
  for reading in ["10.1", "12.9", "12.4", "13.3", "14.6", "9.9"] {
    type_keys(tab, reading)
    tab.press("enter")
  }

  expect tab.is_visible("8 of 8 samples complete (1 outside limits).")
  tab.click(cell(18, :name))
  expect tab.is_visible("14.6 mg/L × 0.05 L × 4 ÷ 0.4979 g × 25 g")
  open_screen(tab, :results)
  expect tab.texts(css(".result[data-nutrient=calcium] strong"))[3..7]
    == ["128 mg", "124 mg", "99.6 mg", "147 mg"]

  sign_all(tab, 8)
  expect tab.is_visible("Issued 8 certificates.")
  expect lines_in(tab, ".choice")[..8] == List.filled_by(8, i => {
    "IC-{101 + i} No. 000{i + 1} {if i == 2 { "Does not conform" } else { "Conforms" }}"
  })

  show_certificate(tab, "All issued certificates")
  expect tab.texts(css(".seal")) == List.filled(8, Text("Issued")) and tab.is_visible("Print")
}
