import test_tabs { css, open_tab }
import ./steps {
  amounts_at, cell, enter, paste_at, read_reruns, recorded, show_certificate, shown, sign_all,
  status_of,
}

with test_tabs

test "readings with six places are shown with four, and recorded whole" {
  tab = open_tab("/")
  paste_at(tab, 2, :iron, "0.812345\n0.790061")
  expect (shown(tab, 2, :iron), shown(tab, 3, :iron)) == ("0.8123", "0.7901")
  expect (amounts_at(tab, 2)[0], amounts_at(tab, 3)[0]) == ("6.08 mg", "5.94 mg")
  expect tab.is_visible("0.790061 mg/L × 0.05 L × 5 ÷ 0.4987 g × 15 g")
  expect recorded(tab) == [
    "Correction 1",
    "Vial 2, IC-101: Iron (mg/L) from 0.781 to 0.812345",
    "Vial 3, IC-102: Iron (mg/L) from 0.802 to 0.790061",
    "Cleared no failure.",
  ]
}

test "reruns and controls take six places too, and their certificates last through a reload" {
  tab = open_tab("/")
  read_reruns(tab, "2027-01-11", "10.104321 12.903118 12.398764 13.301250 14.600049 9.899950")
  expect List.filled_by(6, i => shown(tab, 14 + i, :calcium))
    == ["10.1043", "12.9031", "12.3988", "13.3013", "14.6", "9.9"]
  expect List.filled_by(4, i => amounts_at(tab, 15 + i)[0])
    == ["128 mg", "124 mg", "99.6 mg", "147 mg"]
  expect recorded(tab).is_empty()

  sign_all(tab, 8)
  tab.reload()
  show_certificate(tab, "All issued certificates")
  expect tab.texts(css(".seal")) == List.filled(8, Text("Issued"))
}

test "a long reading can be too low to measure, or can clear a failure" {
  tab = open_tab("/")
  enter(tab, 3, :sodium, "-0.003217")
  expect (shown(tab, 3, :sodium), amounts_at(tab, 3)[2]) == ("-0.0032", "< 1.51 mg")
  enter(tab, 4, :sodium, "2.300012")
  expect amounts_at(tab, 4)[2] == "28.7 mg"
  expect tab.is_visible("Correction 2 cleared a failure, so it needs a reason.")
}

// IC-103's sodium reaches its maximum at 2.40144 mg/L, and QC-2's iron its tolerance at 1.1.
test "a verdict goes by the places that the sheet doesn't show" {
  tab = open_tab("/")
  enter(tab, 4, :sodium, "2.401441")
  enter(tab, 5, :iron, "1.100001")
  tab.reload()
  expect (shown(tab, 4, :sodium), status_of(tab, 4, :sodium)) == ("2.4014", "outside")
  expect (shown(tab, 5, :iron), status_of(tab, 5, :iron)) == ("1.1", "failed")

  enter(tab, 4, :sodium, "2.40144")
  expect (shown(tab, 4, :sodium), status_of(tab, 4, :sodium)) == ("2.4014", "within")
  expect recorded(tab)[..3] == [
    "Correction 3",
    "Vial 4, IC-103: Sodium (mg/L) from 2.401441 to 2.40144",
    "Cleared: IC-103's sodium was 30.00001 mg, outside its limits.",
  ]
}

test "a reading that's opened or copied keeps all its places" {
  tab = open_tab("/")
  enter(tab, 2, :iron, "-0.812345")
  tab.double_click(cell(2, :iron))
  expect tab.value(css(".vials input")) == "-0.812345"
  tab.press("enter")

  tab.click(cell(2, :iron))
  tab.press("control+c")
  paste_at(tab, 3, :iron, tab.copied() else "")
  expect recorded(tab)[..2]
    == ["Correction 2", "Vial 3, IC-102: Iron (mg/L) from 0.802 to -0.812345"]
}

test "the largest readings are taken with all six places" {
  tab = open_tab("/")
  paste_at(tab, 2, :iron, "99999.999999\t-99999.999999\t100000.000000")
  tab.reload()
  expect [shown(tab, 2, :iron), shown(tab, 2, :calcium), shown(tab, 2, :sodium)]
    == ["100000", "-100000", "100000"]
  expect recorded(tab)[1] == "Vial 2, IC-101: Iron (mg/L) from 0.781 to 99999.999999"
}

test "a reading of tens, to four places, fits its cell beside its mark, and whole when it's opened" {
  tab = open_tab("/")
  tab.resize(1280, 800)
  paste_at(tab, 2, :iron, "28.888888\t13.301250\t-0.003217")
  for target in [cell(2, :iron), cell(2, :calcium), cell(2, :sodium), cell(6, :product)] {
    expect not tab.overflows_horizontally(target)
  }

  expect not tab.overflows_horizontally(css(".vials"))
  enter(tab, 3, :calcium, "12.903008")
  tab.double_click(cell(3, :calcium))
  expect not tab.overflows_horizontally(css(".vials input"))
}
