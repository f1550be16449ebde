import test_tabs { BrowserTab, css, open_tab, wait }
import ./navigation { Screen }
import ./steps {
  Heading, cell, dismiss_notices, enter, notices, open_screen, press_remove, shown, status_of,
  type_keys,
}

with test_tabs

test "a refused entry that's left for another screen is reported there, and a good one is kept" {
  tab = open_tab("/")
  tab.click(cell(5, :calcium))
  type_keys(tab, "7,5")
  open_screen(tab, :certificates)
  expect notices(tab) == ["Vial 5: “7,5” wasn't kept for QC-2's calcium, which is still 9.64."]
  tab.click("Dismiss")

  open_screen(tab, :bench)
  expect shown(tab, 5, :calcium) == "9.64"
  tab.click(cell(5, :calcium))
  type_keys(tab, "7.5")
  open_screen(tab, :certificates)
  wait(1s)
  expect notices(tab).is_empty()
  open_screen(tab, :bench)
  expect (shown(tab, 5, :calcium), status_of(tab, 5, :calcium)) == ("7.5", "failed")
}

type Way = other_cell | screen | tapped_screen | chart | heading | button | dialog | escape | reload

fn leave(tab: BrowserTab, way: Way) {
  match way {
    :other_cell => tab.click(cell(6, :iron))
    :screen => open_screen(tab, :results)
    // A phone's browser may leave the focus where it was, as this does.
    :tapped_screen => tab.fire_event(css("[role=tab]", showing: "Reruns"), "click")
    :chart => tab.click("Vial 1, QC-1")
    :heading => tab.click(css("h1"))
    :button => tab.click("Correct its day")
    :dialog => tab.click("New run")
    :escape => for key in ["enter", "escape"] { tab.press(key) }
    :reload => tab.reload()
  }
}

fn come_back(tab: BrowserTab) {
  if tab.is_visible("Cancel") { tab.click("Cancel") }
  dismiss_notices(tab)
  for screen in [Screen.results, :bench] { open_screen(tab, screen) }
}

test "however an entry is left, its cell has it, or a notice that stays says that it hasn't" {
  set_time_limit(5m)
  (heading, text, label, still) = each(
    (Heading.weight, "0", "weight", "0.5012"),
    (Heading.product, "Bx", "product", "Rice cereal, Meadowlark Foods"),
    (Heading.name, "qc", "name", ""),
  )
  tab = open_tab("/")
  for i, way in Way.all {
    name = shown(tab, 2, :name).replace("2 ", "")
    typed = if heading == :name { "{text}{i}" } else { text }
    tab.click(cell(2, heading))
    type_keys(tab, typed)
    leave(tab, way)
    wait(1m)
    said = notices(tab)
    come_back(tab)
    if heading != :name {
      expect said == ["Vial 2: “{typed}” wasn't kept for {name}'s {label}, which is still {still}."]
    } else if way is :reload | :tapped_screen {
      expect said == ["Vial 2: “{typed}” wasn't kept for {name}'s {label}, which is still {name}."]
    } else {
      expect said.is_empty() and shown(tab, 2, heading) == "2 {typed}"
    }
  }
}

test "so it is with another sample's code, and with a vial that another tab removes" {
  (tab, other) = (open_tab("/"), open_tab("/"))
  enter(tab, 3, :name, "IC-101")
  expect notices(tab).has("Vial 3: “IC-101” wasn't kept for IC-102's name, which is still IC-102.")

  tab.click(cell(2, :iron))
  type_keys(tab, "0.7")
  press_remove(other, 2)
  expect notices(tab).has("Vial 2: “0.7” wasn't kept for IC-101's iron.")
  expect shown(tab, 2, :iron) == "0.802"
}

test "nothing is said of an entry that's called off, or that its cell already has" {
  tab = open_tab("/")
  tab.click(cell(2, :iron))
  type_keys(tab, "0,7")
  tab.press("escape")
  for (heading, text) in [
    (Heading.iron, "0.78100"),
    (Heading.dilution, " x5"),
    (Heading.product, "rice"),
    (Heading.volume, ""),
  ] {
    enter(tab, 2, heading, text)
  }

  tab.reload()
  expect notices(tab).is_empty()
}

test "nor is it ever silent when a cell can't take what it's given" {
  tab = open_tab("/")
  tab.click(cell(5, :weight))
  type_keys(tab, "0.5")
  expect notices(tab) == ["Vial 5: QC-2's weight can't be edited."]

  tab.click(cell(2, :product))
  tab.press("delete")
  expect notices(tab).has("A sample has to have a product, so the blank wasn't kept for IC-101's.")
}
