// The dialog for a product: its customer, its serving and its limits.
import unicode
import widgets/dialog
import ./editing
import ./form_footer { FormFooter }
import ./lab
import ./limits { Limit, Limits }
import ./nutrients { Nutrient, PerNutrient }
import ./quantities { Serving }
import ./run { Product }

// Limits as they're being typed, which may be out of order.
data Draft { least: Limit?, most: Limit? }

fn draft_of(product: Product?, nutrient: Nutrient) -> Draft {
  allowed = product.map(it => it.limits.of(nutrient)) else Limits {}
  Draft { least: allowed.least, most: allowed.most }
}

fn out_of_order(drafts: PerNutrient<Draft>) -> Nutrient? {
  Nutrient.all.first_where(it => not limits.are_in_order(drafts.of(it).least, drafts.of(it).most))
}

// `product` is none for a new one.
pub view ProductForm(product: Product?, on.close) {
  var name: Text = product?.name else ""
  var customer: Text = product?.customer else ""
  var serving: Serving? = product?.serving
  var drafts = nutrients.for_each(nutrient => draft_of(product, nutrient))
  var problem: Text? = none

  fn save() {
    (new_name, new_customer) = (unicode.trim(@name), unicode.trim(@customer))
    if new_name.is_empty() or new_customer.is_empty() {
      @problem = "Give the product a name and a customer."
    } else if out_of_order(@drafts) is some(nutrient) {
      @problem = "The minimum for {nutrient.name} is above its maximum."
    } else if @serving is some(grams) {
      allowed =
        nutrients.for_each(it => Limits { least: @drafts.of(it).least, most: @drafts.of(it).most })
      store(Product {
        id: product?.id else 0,
        name: new_name,
        customer: new_customer,
        serving: grams,
        limits: allowed,
      })
    }
  }

  fn store(saved: Product) {
    lab.change(run => editing.save_product(edit run, saved)) catch refusal {
      @problem = refusal.message()
      return
    }

    on.close()
  }

  <dialog.AlertDialog aria-label="Product" on.close={on.close()}>
    <form on.submit={save()}>
      <h2>
        if product is none { "New product" } else { "Edit the product" }
      </h2>
      <label>"Name" <input value={edit @name}/></label>
      <label>"Customer" <input value={edit @customer}/></label>
      <label>
        "Dry cereal in a prepared serving, g"
        <input inputmode="decimal" required value={edit @serving}/>
      </label>
      <div class="entries">
        <span>"mg per serving"</span><span>"Minimum"</span><span>"Maximum"</span>
        for nutrient in Nutrient.all {
          <strong>{nutrient.label}</strong>
          <input
            inputmode="decimal"
            placeholder="None"
            aria-label="Minimum {nutrient.name}"
            value={edit @drafts.of(nutrient).least}
          />
          <input
            inputmode="decimal"
            placeholder="None"
            aria-label="Maximum {nutrient.name}"
            value={edit @drafts.of(nutrient).most}
          />
        }
      </div>
      if @problem is some(message) { <p class="alert danger" role="alert">{message}</p> }
      <FormFooter subject={product} on.cancel={on.close()}/>
    </form>
  </dialog.AlertDialog>
}
