// The dialog for a control's known strengths.
import widgets/dialog
import ./editing
import ./form_footer { FormFooter }
import ./lab
import ./nutrients { Nutrient }
import ./run { Control }

pub view StrengthsForm(vial_id: Int, control: Control, on.close) {
  live all = lab.current.vials.filter_map(vial => vial.control()?.strengths)

  var strengths = control.strengths
  var is_for_all = false
  var all_at_first = @all

  fn save() {
    lab.change(
      run => editing.set_strengths(edit run, if @is_for_all { none } else { vial_id }, @strengths)
    )
    on.close()
  }

  <dialog.AlertDialog aria-label="Known strengths" on.close={on.close()}>
    <form on.submit={save()}>
      <h2>"Known strengths of {control.name}"</h2>
      for nutrient in Nutrient.all {
        <label>
          "{nutrient.label}, mg/L"
          <input inputmode="decimal" required value={edit @strengths.of(nutrient)}/>
        </label>
      }
      <label>
        <input type="checkbox" checked={edit @is_for_all}/>"Use these for every control in the run"
      </label>
      // The other controls only matter while they'd be changed too.
      <FormFooter
        subject={(control.strengths, if @is_for_all { @all } else { @all_at_first })}
        on.cancel={on.close()}
      />
    </form>
  </dialog.AlertDialog>
}
