import ./example

// The example's products, and Multigrain for a second customer.
fn products() -> List<Product> {
  usual = example.cereals().products
  namesake = Product { ..usual[2], id: 9, name: "MULTIGRAIN", customer: "Bolt" }
  usual + [namesake]
}

fn ids(found: [Product]) -> List<Int> { found.map(it => it.id) }

test "a paste needs a whole name or title, and typing needs only its first letters" {
  for (text, pasted, typed) in [
    ("rice cereal", "1", "1"),
    ("Rice", "", "1"),
    ("Multigrain", "3 9", "3 9"),
    ("multigrain, bolt", "9", "9"),
    ("Multigrain, L", "", "3"),
    ("Barley", "", ""),
  ] {
    expect ids(called(text, products())).map(it => "{it}").join(" ") == pasted
    expect ids(meant(text, products())).map(it => "{it}").join(" ") == typed
  }
}

test "a shared name agrees with either product, but another customer's title doesn't" {
  own = "Multigrain, Little Acorn"
  expect ["multigrain", "MULTIGRAIN, Little Acorn"].all(it => agrees(it, own, products()))
  expect not ["Multigrain, Bolt", "Multi", "Rice cereal"].any(it => agrees(it, own, products()))
}

test "each of the grid's options gives its own product, or is refused if that isn't clear" {
  for option in grid_options(products()) {
    fitting = ids(called(option.label, products()))
    if Title.of(option.value) is some(title) {
      expect chosen(title, products()) is some(product) and fitting == [product.id]
    } else {
      expect fitting == [3, 9]
    }
  }
}
