// The dialog that asks on which day some vials were read.
import time
import widgets/dialog
import ./form_footer { FormFooter }

// `subject` stands for those vials, as FormFooter needs.
pub view DayForm<T: Equal + Copy + Owned>(
  title: Str,
  hint: Str,
  label: Str,
  offered: time.Date,
  subject: T,
  on.save: time.Date,
  on.close,
) {
  var day = offered

  <dialog.AlertDialog aria-label={title} on.close={on.close()}>
    <form
      on.submit={
        on.save(@day)
        on.close()
      }
    >
      <h2>{title}</h2>
      <label>"Read on" <input type="date" autofocus required value={edit @day}/></label>
      <p class="muted">{hint}</p>
      <FormFooter subject={subject} label={label} on.cancel={on.close()}/>
    </form>
  </dialog.AlertDialog>
}
