// The dialog for one nutrient's method.
import widgets/dialog
import ./form_footer { FormFooter }
import ./lab
import ./nutrients { Nutrient }
import ./run { Method }

pub view MethodForm(nutrient: Nutrient, method: Method, on.close) {
  var lowest = method.lowest
  var highest = method.highest
  var tolerance = method.tolerance
  var is_refused = false

  fn save() {
    @is_refused = @lowest >= @highest
    if @is_refused { return }
    saved = Method { lowest: @lowest, highest: @highest, tolerance: @tolerance }
    lab.change(run => run.methods.of(nutrient) = saved)
    on.close()
  }

  <dialog.AlertDialog aria-label="Method" on.close={on.close()}>
    <form on.submit={save()}>
      <h2>"Method for {nutrient.name}"</h2>
      <label>
        "Lowest measurable reading, mg/L" <input inputmode="decimal" required value={edit @lowest}/>
      </label>
      <label>
        "Highest measurable reading, mg/L"
        <input inputmode="decimal" required value={edit @highest}/>
      </label>
      <label>
        "Control tolerance, ±%" <input inputmode="decimal" required value={edit @tolerance}/>
      </label>
      if @is_refused {
        <p class="alert danger" role="alert">"The lowest reading has to be under the highest."</p>
      }
      <FormFooter subject={method} on.cancel={on.close()}/>
    </form>
  </dialog.AlertDialog>
}
