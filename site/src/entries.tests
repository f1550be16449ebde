import test_tabs { BrowserTab, css, open_tab, wait }
import ./steps { Heading, cell, enter, notices, open_screen, shown, status_of, type_keys }

with test_tabs

test "a refused entry that's left for another screen is reported there, and a good one is kept" {
  tab = open_tab("/")
  tab.click(cell(5, :calcium))
  type_keys(tab, "7,5")
  open_screen(tab, :certificates)
  expect notices(tab) == ["Vial 5: “7,5” wasn't kept for QC-2's calcium, which is still 9.64."]
  tab.click("Dismiss")

  open_screen(tab, :bench)
  expect shown(tab, 5, :calcium) == "9.64"
  tab.click(cell(5, :calcium))
  type_keys(tab, "7.5")
  open_screen(tab, :certificates)
  wait(1s)
  expect notices(tab).is_empty()
  open_screen(tab, :bench)
  expect (shown(tab, 5, :calcium), status_of(tab, 5, :calcium)) == ("7.5", "failed")
}
