// The dialog that starts a run, or changes the name and date of the open one.
import time
import unicode
import widgets/dialog
import ./editing { SampleCount }
import ./form_footer { FormFooter }
import ./lab
import ./navigation

pub type Purpose = start | rename

pub view RunForm(purpose: Purpose, on.close) {
  var name: Text = if purpose == :rename { lab.current.name } else { "" }
  var date: time.Date = if purpose == :rename { lab.current.date } else { lab.today() }
  var samples: SampleCount = 6
  var between_controls: SampleCount = 3

  live trimmed = unicode.trim(@name)
  live subject = if purpose == :rename { some((lab.current.name, lab.current.date)) } else { none }

  fn save() {
    if @trimmed.is_empty() { return }
    match purpose {
      :start => {
        lab.start(editing.lay_out(lab.current, @trimmed, @date, @samples, @between_controls))
        navigation.show(:bench)
      }
      :rename => lab.change(run => (run.name, run.date) = (@trimmed, @date))
    }

    on.close()
  }

  <dialog.AlertDialog aria-label="Run" on.close={on.close()}>
    <form on.submit={save()}>
      <h2>
        if purpose == :start { "Start a run" } else { "Name and date" }
      </h2>
      <label>"Name of the run" <input autofocus value={edit @name}/></label>
      <label>"Measured on" <input type="date" required value={edit @date}/></label>
      if purpose == :start {
        <label>"Samples" <input inputmode="numeric" required value={edit @samples}/></label>
        <label>
          "Samples between controls"
          <input inputmode="numeric" required value={edit @between_controls}/>
        </label>
        <p class="muted">
          "It starts with the products, methods and control strengths of “{lab.current.name}”."
        </p>
      }
      <FormFooter
        subject={@subject}
        label={if purpose == :start { "Start" } else { "Save" }}
        is_ready={not @trimmed.is_empty()}
        on.cancel={on.close()}
      />
    </form>
  </dialog.AlertDialog>
}
