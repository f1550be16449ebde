import test_tabs { BrowserTab, css, open_tab, wait }
import ./steps {
  add_reruns, amounts_at, cell, correct_day, day_changes, enter, lines_in, open_screen, paste_at,
  press_remove, show_certificate, shown, status_of,
}

with test_tabs

fn listed(tab: BrowserTab) -> List<Text> {
  open_screen(tab, :reruns)
  lines_in(tab, ".reruns tr:has(.why)")
}

test "the list says why each sample is on it, and what to do" {
  expect listed(open_tab("/")) == [
    "IC-104 20 Ca QC-3 failed at 86.2%. Read it again, at the same dilution.",
    "IC-105 20 Ca QC-3 failed at 86.2%. Read it again, at the same dilution.",
    "IC-106 20 Ca QC-3 failed at 86.2%. Read it again, at the same dilution.",
    "IC-107 20 Ca The reading is over the instrument's 25 mg/L. Read it again, at a total dilution of ×4.",
  ]
}

test "a less-than that can't be judged is on the list, ahead of what's only missing" {
  tab = open_tab("/")
  enter(tab, 2, :volume, "")
  enter(tab, 3, :dilution, "50")
  rows = listed(tab)
  expect rows[0]
    == "IC-102 11 Na Less than 15.1 mg could be on either side of a limit. Read it undiluted."
  expect rows[5]
    == "IC-101 26 Fe 20 Ca 11 Na Vial 2 needs its weight, volume and dilution. Fill in the bench sheet."
}

test "reruns go onto the bench sheet once, and their readings complete the run" {
  tab = open_tab("/")
  add_reruns(tab)
  expect tab.texts(css(".inspector h2")) == ["QC-6 vial 14"]
  expect (shown(tab, 18, :name), shown(tab, 18, :dilution)) == ("18 IC-107 rerun", "×4")
  expect listed(tab)[0] == "IC-104 20 Ca Vial 15 has no reading yet. Fill in the bench sheet."
  expect tab.count(css("main button.primary")) == 0

  open_screen(tab, :bench)
  paste_at(tab, 14, :calcium, "10.1\n12.9\n12.4\n13.3\n14.6\n9.9")
  expect tab.is_visible("8 of 8 samples complete (1 outside limits).")
  expect (status_of(tab, 11, :calcium), status_of(tab, 18, :calcium)) == ("superseded", "within")
  tab.click(cell(18, :name))
  expect tab.texts(css(".inspector strong")) == ["147 mg"]  // 14.6 × 0.05 × 4 ÷ 0.4979 × 25
  expect listed(tab).is_empty() and tab.is_visible("Nothing needs another run.")
}

test "a rerun whose own control fails goes back on the list, and the next one counts" {
  tab = open_tab("/")
  add_reruns(tab)
  paste_at(tab, 14, :calcium, "10.1\n12.9\n12.4\n13.3\n14.6\n11.5")
  expect listed(tab)[3] == "IC-107 20 Ca QC-7 failed at 115%. Read it again, at the same dilution."

  add_reruns(tab)
  paste_at(tab, 20, :calcium, "10\n12.9\n12.4\n13.3\n14\n10")
  expect listed(tab).is_empty() and tab.is_visible("8 of 8 samples complete (1 outside limits).")
  show_certificate(tab, "IC-107")
  expect tab.texts(css(".document .amount"))[1] == "141"  // 14 × 0.05 × 4 ÷ 0.4979 × 25
}

test "a corrected weight carries over to its rerun, unless the rerun was weighed afresh" {
  tab = open_tab("/")
  add_reruns(tab)
  enter(tab, 16, :weight, "0.61")
  enter(tab, 6, :weight, "0.5201")
  enter(tab, 7, :weight, "0.4949")
  expect [6, 15, 7, 16].map(vial => shown(tab, vial, :weight))
    == ["0.5201", "0.5201", "0.4949", "0.6100"]
}

test "a corrected dilution reaches a rerun at the same dilution, and no other" {
  tab = open_tab("/")
  add_reruns(tab)
  paste_at(tab, 14, :calcium, "10.1\n12.9\n12.4\n13.3\n14.6\n9.9")
  enter(tab, 6, :dilution, "10")
  enter(tab, 11, :dilution, "2.5")
  expect [15, 18].map(vial => shown(tab, vial, :dilution)) == ["×10", "×4"]
  tab.click(cell(15, :name))

  // 12.9 × 0.05 × 10 ÷ 0.5021 × 20
  expect tab.texts(css(".inspector .headline strong")) == ["257 mg"]
  expect status_of(tab, 15, :calcium) == "outside"
}

test "a rerun's own weight reaches the rerun that reads it again" {
  tab = open_tab("/")
  add_reruns(tab)
  paste_at(tab, 14, :calcium, "10.1\n12.9\n12.4\n13.3\n14.6\n11.5")
  add_reruns(tab)
  enter(tab, 15, :weight, "0.61")
  expect [6, 15, 21].map(vial => shown(tab, vial, :weight)) == ["0.5021", "0.6100", "0.6100"]
}

test "a paste leaves out the nutrients that a rerun isn't for" {
  tab = open_tab("/")
  add_reruns(tab)
  paste_at(tab, 14, :iron, "1\t10\t5\n0.6\t12.9\t0.9")
  expect (shown(tab, 14, :iron), shown(tab, 15, :iron), shown(tab, 15, :calcium))
    == ("1", "", "12.9")
}

test "nutrients share a row only if the reason and the remedy are both the same" {
  tab = open_tab("/")
  paste_at(tab, 11, :iron, "30\t28.7\t4.312")
  paste_at(tab, 13, :iron, "0\t0\t0")
  expect listed(tab).filter(row => row.starts_with("IC-107")) == [
    "IC-107 26 Fe QC-5 was too low to measure. Read it again, at a total dilution of ×20.",
    "IC-107 20 Ca QC-5 was too low to measure. Read it again, at a total dilution of ×4.",
    "IC-107 11 Na QC-5 was too low to measure. Read it again, at the same dilution.",
  ]
}

test "a sample whose first vial is removed can still be completed" {
  tab = open_tab("/")
  add_reruns(tab)
  paste_at(tab, 14, :calcium, "10.1\n12.9\n12.4\n13.3\n14.6\n9.9")
  press_remove(tab, 6)
  expect listed(tab) == ["IC-104 26 Fe 11 Na No vial holds it. Weigh out a new portion."]

  add_reruns(tab, count: 1)
  paste_at(tab, 19, :weight, "\t\t\t1\t\t5\n0.5\t50\t5\t0.6\t\t0.9\n\t\t\t1\t\t5")
  show_certificate(tab, "IC-104")
  expect tab.texts(css(".document .amount")) == ["6.00", "128", "9.00"]
}

test "reruns get the day that she gives, which is offered as today" {
  tab = open_tab("/")
  open_screen(tab, :reruns)
  wait(24h)
  tab.click("Add 4 reruns to the run")
  expect tab.value("Read on") == "2027-03-02"
  tab.type("Read on", "")
  tab.click("Add them")
  tab.click("Cancel")
  expect tab.is_disabled("Undo")

  add_reruns(tab, day: "2027-01-11")
  expect tab.count(css(".vials :focus, .vials:focus")) == 1
  tab.reload()
  expect day_changes(tab) == ["14", "Jan 11, 2027"]
}

test "a control from another day certifies nothing, until its day is corrected" {
  tab = open_tab("/")
  press_remove(tab, 13)
  add_reruns(tab, day: "2027-01-11")
  paste_at(tab, 13, :iron, "1\t10.1\t5\n\t12.9\n\t12.4\n\t13.3\n\t14.6\n\t9.9")
  expect listed(tab) == [
    "IC-107 26 Fe 11 Na QC-5 is from another day. Read it again, at the same dilution.",
    "IC-108 26 Fe 20 Ca 11 Na QC-5 is from another day. Read it again, at the same dilution.",
  ]
  open_screen(tab, :certificates)
  expect tab.texts(css(".choice strong"))
    == ["IC-101", "IC-102", "IC-103", "IC-104", "IC-105", "IC-106"]

  correct_day(tab, 13, "2027-01-08")
  open_screen(tab, :certificates)
  for number in 101..=108 {
    show_certificate(tab, "IC-{number}")
    expect tab.texts(css(".document dd"))[4] == "January 8, 2027"
  }

  expect tab.texts(css(".document .amount")) == ["6.32", "127", "8.68"]
}

test "a failed control and one from another day are both named" {
  tab = open_tab("/")
  correct_day(tab, 10, "2027-01-09")
  expect listed(tab).filter(row => row.starts_with("IC-106")) == [
    "IC-106 26 Fe 11 Na QC-4 is from another day. Read it again, at the same dilution.",
    "IC-106 20 Ca QC-3 failed at 86.2% and QC-4 is from another day. Read it again, at the same dilution.",
  ]
}

const far_negative = "The reading is below -0.2 mg/L, which no sound measurement gives."

test "a reading is a less-than as far below zero as the lowest measurable one is above it" {
  tab = open_tab("/")
  enter(tab, 3, :sodium, "-0.2")
  expect amounts_at(tab, 3)[2] == "< 1.51 mg"
  enter(tab, 3, :sodium, "-0.200001")
  expect status_of(tab, 3, :sodium) == "rerun"
  tab.click(cell(3, :name))
  expect tab.texts(css(".inspector [data-nutrient=sodium] :is(.sum, .reason)"))[..2]
    == ["-0.200001 mg/L × 0.05 L × 5 ÷ 0.4987 g × 15 g", far_negative]
}

test "a failure that's entered as far negative isn't certified, and is rerun at its dilution" {
  tab = open_tab("/")
  enter(tab, 4, :sodium, "-2.4018")
  expect tab.is_visible("Correction 1 cleared a failure, so it needs a reason.")
  open_screen(tab, :certificates)
  expect tab.count(css(".choice"), showing: "IC-103") == 0 and tab.count(css(".choice")) == 3
  expect listed(tab)[0] == "IC-103 11 Na {far_negative} Read it again, at the same dilution."

  add_reruns(tab, count: 5)
  expect (shown(tab, 15, :name), shown(tab, 15, :dilution)) == ("15 IC-103 rerun", "×5")
  paste_at(tab, 14, :sodium, "5\n2.3\n\n\n\n\n5")
  expect amounts_at(tab, 15) == ["28.7 mg"]
}

test "a sample that no dilution would bring into range is rerun from a new portion" {
  tab = open_tab("/")
  enter(tab, 11, :dilution, "10000")
  expect listed(tab)[3]
    == "IC-107 20 Ca The reading is over the instrument's 25 mg/L. Weigh out a new portion, since no dilution of this one will do."
  add_reruns(tab)
  expect shown(tab, 18, :name) == "18 IC-107 rerun"
  expect (shown(tab, 18, :weight), shown(tab, 18, :volume), shown(tab, 18, :dilution))
    == ("", "", "")
}

test "a rerun isn't compared with the reading that it replaces, and may have an earlier day" {
  tab = open_tab("/")
  enter(tab, 2, :sodium, "25")
  expect listed(tab)[0]
    == "IC-101 11 Na The reading is over the instrument's 20 mg/L. Read it again, at a total dilution of ×10."
  add_reruns(tab, day: "2027-01-01", count: 5)
  for (vial, sodium) in [(14, "5"), (20, "5"), (15, "0.3")] { enter(tab, vial, :sodium, sodium) }
  expect amounts_at(tab, 15) == ["4.49 mg"]

  show_certificate(tab, "IC-101")
  expect tab.texts(css(".document .amount"))[2] == "4.49"
  expect tab.is_visible("This sample conforms to the customer's limits.")
  expect tab.texts(css(".document dd"))[4] == "January 1, 2027 and January 8, 2027"
}
