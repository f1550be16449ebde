// The dialog in which a correction is given its one reason.
import unicode
import widgets/dialog
import ./correction_parts { Changes, Consequences, When }
import ./form_footer { FormFooter }
import ./lab
import ./record { Correction, Filled, Reason }

// Like the signer's name, it's kept from one reason to the next, but isn't saved.
var name = ""

pub view ReasonForm(correction: Correction, on.close) {
  var text = ""

  live filled_text = Filled.of(unicode.trim(@text))
  live filled_name = Filled.of(unicode.trim(@name))

  fn save() {
    reason = Reason {
      text: @filled_text else return,
      name: @filled_name else return,
      date: lab.today(),
    }

    if not lab.give_reason(correction.number, reason) { lab.say_outdated() }
    on.close()
  }

  <dialog.AlertDialog aria-label="Reason for correction {correction.number}" on.close={on.close()}>
    <form on.submit={save()}>
      <h2>"Reason for correction {correction.number}"</h2>
      <div class="summary" tabindex="0" role="group" aria-label="The correction">
        <When correction={correction}/>
        <Changes changes={correction.changes}/>
        <Consequences correction={correction}/>
      </div>
      <label>"Reason" <input autofocus value={edit @text}/></label>
      <label>
        "Your name"
        <input autocomplete="name" aria-label="Your name" value={edit @name}/>
        <small>"Neither may be blank. A reason can't be changed or undone."</small>
      </label>
      <FormFooter
        subject={correction}
        label="Save the reason"
        is_ready={@filled_text is not none and @filled_name is not none}
        on.cancel={on.close()}
      />
    </form>
  </dialog.AlertDialog>
}
