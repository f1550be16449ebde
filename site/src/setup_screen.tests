import test_tabs { BrowserTab, css, open_tab }
import ./steps { amounts_at, enter, open_screen, recorded, status_of }

with test_tabs

fn open_setup(button: Str) -> BrowserTab {
  tab = open_tab("/")
  open_screen(tab, :setup)
  tab.click(button)
  tab
}

test "a product's limits can be changed, and cleared" {
  tab = open_setup("Edit Multigrain, Little Acorn")
  tab.type("Maximum sodium", "30.005")
  tab.type("Minimum calcium", "")
  tab.click("Save")
  expect tab.texts(css(".product:last-child dd")) == ["3 to 7", "no limit", "at most 30.005"]
  expect tab.is_visible("4 of 8 samples complete, 4 to rerun.")
}

test "a product form that's wrong stays open, and saves nothing" {
  (field, text) = each(
    ("Minimum iron", "7.001"),
    ("Maximum sodium", "thirty"),
    ("Maximum sodium", "0"),
    ("Customer", " "),
    ("Dry cereal in a prepared serving, g", ""),
  )
  tab = open_setup("Edit Multigrain, Little Acorn")
  tab.type(field, text)
  tab.click("Save")
  tab.click("Cancel")
  expect tab.texts(css(".product:last-child :is(small, dd)"))
    == ["Little Acorn, 25 g a serving", "3 to 7", "at least 100", "at most 30"]
}

test "a new product needs a title of its own, and can then be given to a sample" {
  tab = open_setup("Product")
  tab.type("Name", "multigrain")
  tab.type("Customer", "Little Acorn")
  tab.type("Dry cereal in a prepared serving, g", "30")
  tab.click("Save")
  expect tab.is_visible("That customer already has a product of that name.")
  tab.type("Name", "Barley")
  tab.click("Save")

  open_screen(tab, :bench)
  enter(tab, 2, :product, "Barley, Little Acorn")
  open_screen(tab, :certificates)
  expect tab.texts(css(".document .amount")) == ["11.7", "204", "6.17"]
  expect tab.is_visible("The customer has set no limits for this product.")
}

test "a product can be removed only when no sample is of it" {
  tab = open_setup("Remove Multigrain, Little Acorn")
  expect tab.is_visible("A sample in this run is of that product, so it has to stay.")
  open_screen(tab, :bench)
  for vial in [4, 11] { enter(tab, vial, :product, "Rice cereal, Meadowlark Foods") }
  open_screen(tab, :setup)
  tab.click("Remove Multigrain, Little Acorn")
  expect tab.texts(css(".product h3")) == ["Rice cereal", "Oat & banana"]
}

test "a method's range and tolerance decide what passes" {
  tab = open_setup("Edit the method for calcium")
  tab.type("Highest measurable reading, mg/L", "0.1")
  tab.click("Save")
  expect tab.is_visible("The lowest reading has to be under the highest.")
  tab.type("Highest measurable reading, mg/L", "30")
  tab.type("Control tolerance, ±%", "13.8")
  tab.click("Save")
  expect tab.texts(css(".method:nth-child(2) dd")) == ["0.1 to 30 mg/L", "±13.8%"]
  open_screen(tab, :bench)
  expect (status_of(tab, 8, :calcium), status_of(tab, 11, :calcium)) == ("passed", "within")
}

test "raising the lowest measurable reading turns an amount into a less-than" {
  tab = open_setup("Edit the method for sodium")
  tab.type("Lowest measurable reading, mg/L", "0.5")
  tab.click("Save")
  open_screen(tab, :certificates)

  // 0.5 × 0.05 × 5 ÷ 0.5012 × 15 = 3.741…
  expect tab.texts(css(".document .amount"))[2] == "< 3.75"
}

test "a form that was left open doesn't put back a limit that another tab has tightened" {
  (first, second) = (
    open_setup("Edit Rice cereal, Meadowlark Foods"),
    open_setup("Edit Rice cereal, Meadowlark Foods"),
  )
  second.type("Maximum sodium", "3")
  second.click("Save")
  first.type("Maximum iron", "8")
  first.press("enter")
  expect second.texts(css(".product:first-child dd")) == ["4.5 to 7.5", "75 to 135", "at most 3"]
}

test "raising the lowest measurable reading can clear a far negative one, and then needs a reason" {
  tab = open_tab("/")
  enter(tab, 3, :sodium, "-0.25")
  expect status_of(tab, 3, :sodium) == "rerun"
  open_screen(tab, :setup)
  tab.click("Edit the method for sodium")
  tab.type("Lowest measurable reading, mg/L", "0.25")
  tab.click("Save")
  expect amounts_at(tab, 3)[2] == "< 1.88 mg"
  expect recorded(tab) == [
    "Correction 2",
    "Method for sodium: Lowest measurable reading (mg/L) from 0.2 to 0.25",
    "Cleared: IC-102's sodium in vial 3 was ruled out. The reading is below -0.2 mg/L, which no sound measurement gives.",
    "Correction 1",
    "Vial 3, IC-102: Sodium (mg/L) from 0.063 to -0.25",
    "Cleared no failure.",
  ]
  expect tab.texts(css(".corrections tr:has(.badge.warning) .serial strong")) == ["Correction 2"]
}
