import test_tabs { BrowserTab, css, open_tab, role }
import ./steps { add_product, amounts_at, cell, news, paste_at, shown, status_of, type_keys }

with test_tabs

fn type_product(tab: BrowserTab, vial: Int, text: Str) {
  tab.click(cell(vial, :product))
  type_keys(tab, text)
  tab.press("enter")
}

// The vial's product and customer, as the side panel has them.
fn product_of(tab: BrowserTab, vial: Int) -> Text {
  tab.click(cell(vial, :name))
  tab.texts(css(".inspector > p.muted:not(.day)")).join("").cut(',').0
}

test "typing a product's name gives that product" {
  tab = open_tab("/")
  add_product(tab, "Corn porridge", "Little Acorn", grams: 20, most_sodium: "3")
  type_product(tab, 2, "Corn porridge")
  expect product_of(tab, 2) == "Corn porridge for Little Acorn"
  expect (amounts_at(tab, 2)[2], status_of(tab, 2, :sodium)) == ("4.11 mg", "outside")
}

test "a typed name that fits several products, or none, changes nothing and gets a message" {
  set_time_limit(2m)
  tab = open_tab("/")
  add_product(tab, "Multigrain", "Meadowlark Foods")
  for (text, why) in [
    ("Multigrain", "more than one product has that name, so give the customer too, after a comma."),
    ("Barley", "This isn't one of the choices."),
  ] {
    type_product(tab, 3, text)
    expect news(tab) == "Product: {why}"
    tab.press("escape")
    expect product_of(tab, 3) == "Rice cereal for Meadowlark Foods"
  }

  type_product(tab, 3, "Multigrain, Meadowlark Foods")
  expect product_of(tab, 3) == "Multigrain for Meadowlark Foods"
}

test "a product can be chosen from the list, by a click, a tap or the keys" {
  set_time_limit(2m)
  tab = open_tab("/")
  tab.double_click(cell(2, :product))
  tab.click(role(:option, "Multigrain, Little Acorn"))
  tab.tap(cell(3, :product))
  tab.tap(role(:option, "Oat & banana, Meadowlark Foods"))
  tab.click(cell(4, :product))
  for key in ["enter", "down", "enter"] { tab.press(key) }
  expect [2, 3, 4].map(vial => shown(tab, vial, :product))
    == ["Multigrain", "Oat & banana", "Rice cereal"]
}

test "whatever is typed gives what its paste does, or a product that begins so, or a message" {
  set_time_limit(4m)
  is_opened_first = each(false, true)
  tab = open_tab("/")
  for (name, customer) in [("Rye", "Al"), ("Rye", "Bo"), ("Rye mix", "Al"), ("Oat", "Bo")] {
    add_product(tab, name, customer)
  }

  was = product_of(tab, 2)
  for text in ["Rye", "rye, bo", "Rye mix", "OAT", "Rye m", "Oat &", "O", "Mx", "Rye x"] {
    paste_at(tab, 2, :product, text)
    pasted = product_of(tab, 2)
    if pasted != was { tab.click("Undo") }

    tab.click(cell(2, :product))
    if is_opened_first { tab.press("enter") }
    type_keys(tab, text)
    tab.press("enter")
    is_refused = news(tab).starts_with("Product: ")
    tab.press("escape")
    typed = product_of(tab, 2)
    expect is_refused == (typed == was)
    expect pasted == was or typed == pasted
    expect is_refused or typed.replace(" for ", ", ").lower_ascii().starts_with(text.lower_ascii())
    if not is_refused { tab.click("Undo") }
  }
}
