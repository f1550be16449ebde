// The customers' limits and the laboratory's methods. Each run has its own copy of them, so a
// change here can't reach back into an earlier run's certificates.
import icons { Icon }
import widgets/toasts
import ./editing
import ./lab
import ./method_form { MethodForm }
import ./nutrients { Nutrient }
import ./parts { Element }
import ./product_form { ProductForm }
import ./quantities { plain }
import ./run { Product }
import ./wording

pub view SetupScreen() {
  var is_adding = false

  <div class="stack">
    <section class="sheet">
      <header class="row">
        <hgroup>
          <h2>"Products and their limits"</h2>
          <p>
            "Limits are in mg per prepared serving. An amount that's exactly on one is within it."
          </p>
        </hgroup>
        <button class="small end" on.click={@is_adding = true}>
          <Icon name={icons.plus}/>"Product"
        </button>
      </header>
      <ul>
        for product in lab.current.products { <ProductCard product={product}/> }
      </ul>
    </section>
    <section class="sheet">
      <header>
        <hgroup>
          <h2>"Methods"</h2>
          <p>
            "A reading under the range is reported as “less than”. One over it has to be diluted and read again."
          </p>
        </hgroup>
      </header>
      <ul>
        for nutrient in Nutrient.all { <MethodCard nutrient={nutrient}/> }
      </ul>
    </section>
    if @is_adding {
      <ProductForm key={0} product={none} on.close={@is_adding = false}/>
    }
  </div>
}

fn remove(product_id: Int) {
  lab.change(run => editing.remove_product(edit run, product_id)) catch refusal {
    toasts.show(refusal.message(), kind: :error)
  }
}

view ProductCard(product: Product) {
  var is_editing = false

  <li class="product">
    <header>
      <div>
        <h3>{product.name}</h3>
        <small>"{product.customer}, {plain(product.serving)} g a serving"</small>
      </div>
      <button
        class="ghost icon small"
        aria-label="Edit {product.title()}"
        data-tip="Edit"
        on.click={@is_editing = true}
      >
        <Icon name={icons.pencil}/>
      </button>
      <button
        class="ghost icon small"
        aria-label="Remove {product.title()}"
        data-tip="Remove"
        on.click={remove(product.id)}
      >
        <Icon name={icons.trash_2}/>
      </button>
    </header>
    <dl>
      for nutrient in Nutrient.all {
        <div><dt>{nutrient.label}</dt><dd>{wording.range(product.limits.of(nutrient))}</dd></div>
      }
    </dl>
    if @is_editing {
      <ProductForm product={product} on.close={@is_editing = false}/>
    }
  </li>
}

view MethodCard(nutrient: Nutrient) {
  var is_editing = false

  live method = lab.current.methods.of(nutrient)

  <li class="method">
    <header>
      <Element nutrient={nutrient}/>
      <div><h3>{nutrient.label}</h3></div>
      <button
        class="ghost icon small"
        aria-label="Edit the method for {nutrient.name}"
        data-tip="Edit"
        on.click={@is_editing = true}
      >
        <Icon name={icons.pencil}/>
      </button>
    </header>
    <dl>
      <div>
        <dt>"Measurable range"</dt>
        <dd>"{plain(@method.lowest)} to {plain(@method.highest)} mg/L"</dd>
      </div>
      <div><dt>"Control tolerance"</dt><dd>"±{plain(@method.tolerance)}%"</dd></div>
    </dl>
    if @is_editing {
      <MethodForm nutrient={nutrient} method={@method} on.close={@is_editing = false}/>
    }
  </li>
}
