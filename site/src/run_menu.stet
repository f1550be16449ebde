// The controls for choosing, starting, renaming and deleting a run.
import icons { Icon }
import locale
import widgets/dialog
import widgets/menus
import ./lab
import ./run_form { Purpose, RunForm }

action ask_to_delete() {
  skip if running

  (id, signed) = (lab.sheet.id, lab.sheet.register.signed.size)
  detail = if signed == 0 {
    "This can't be undone."
  } else {
    "Its {signed.with_noun("signed certificate", "signed certificates")} will go with it. This can't be undone."
  }

  if await dialog.confirm(
    "Delete “{lab.current.name}”?",
    detail: detail,
    accept: "Delete",
    is_destructive: true,
  ) {
    lab.delete(id)
  }
}

pub view RunMenu() {
  var form: Purpose? = none

  <menus.Menu aria-label="Runs" class="run-menu">
    view label() {
      <span>{lab.current.name}</span><Icon name={icons.chevron_down}/>
    }
    for sheet in lab.sheets.reversed() {
      <menus.RadioItem checked={sheet.id == lab.sheet.id} on.click={lab.open(sheet.id)}>
        "{sheet.run.name}, {locale.date(sheet.run.date)}"
      </menus.RadioItem>
    }
    <hr/>
    <menus.MenuItem on.click={@form = :rename}>"Change the name or date…"</menus.MenuItem>
    <menus.MenuItem disabled={lab.sheets.size == 1} on.click={ask_to_delete()}>
      "Delete this run…"
    </menus.MenuItem>
  </menus.Menu>
  <button on.click={@form = :start}><Icon name={icons.plus}/>"New run"</button>
  if @form is some(purpose) {
    <RunForm key={lab.sheet.id} purpose={purpose} on.close={@form = none}/>
  }
}
