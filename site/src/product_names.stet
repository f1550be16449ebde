// Which product a text on the bench sheet stands for. A paste has to give a product's title, which
// is its name and its customer, or else its name alone. In typing, its first letters will do too.
import unicode
import extra/data_table { FilterOption }
import ./editing { is_same_name }
import ./run { Product }

// The products whose title or name is this text.
pub fn called(text: Str, products: [Product]) -> List<Product> {
  titled = products.filter(it => is_same_name(it.title(), text))
  if titled.is_empty() { products.filter(it => is_same_name(it.name, text)) } else { titled }
}

// Whether `text` can stand for the product that `own` does. A name alone will do, even if another
// customer's product has it too. If `own` isn't just one product, the grid refuses the paste for
// that.
pub fn agrees(text: Str, own: Str, products: [Product]) -> Bool {
  is_same_name(text, own) or not called(text, called(own, products)).is_empty()
}

pub fn beginning(text: Str, products: [Product]) -> List<Product> {
  products.filter(it => begins(it, text))
}

fn begins(product: Product, text: Str) -> Bool {
  unicode.name_key(product.title()).starts_with(unicode.name_key(text))
}

// The products that typed text could mean. A whole name comes before a longer one that begins so.
pub fn meant(text: Str, products: [Product]) -> List<Product> {
  claim every it in result { products.has(it) and begins(it, text) }

  begun = beginning(text, products)
  whole = called(text, begun)
  if whole.is_empty() { begun } else { whole }
}

// The grid reads a product's cell itself: it finds the option whose label is the text, and puts
// that option's value in the row. So each product is an option twice, by its title and by its name.
// Only the row's type can refuse a cell in our own words, so a name that several products share has
// a value that `Title` refuses. It's no product's title, as it has no comma.
const shared_name = "?"

pub type Title = Text
  where it != shared_name,
    "more than one product has that name, so give the customer too, after a comma."

pub fn grid_options(products: [Product]) -> List<FilterOption> {
  by_title = products.map(it => FilterOption { value: it.title(), label: it.title() })
  by_name = products.map(it => {
    is_shared = products.count(other => is_same_name(other.name, it.name)) > 1
    FilterOption { value: if is_shared { shared_name } else { it.title() }, label: it.name }
  })

  by_title + by_name
}

// The product that the grid has put in a row. It's none if the cell was left blank.
pub fn chosen(title: Title, products: [Product]) -> read Product? {
  products.first_where(it => it.title() == title)
}
