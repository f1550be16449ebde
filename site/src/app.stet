import icons { Icon }
import widgets/dialog
import widgets/shortcuts
import widgets/tabs
import widgets/toasts
import widgets/tooltips
import ./bench { Bench }
import ./certificates_screen { CertificatesScreen }
import ./corrections_screen { CorrectionsScreen }
import ./editing
import ./lab
import ./navigation { Screen }
import ./notebook
import ./reruns_screen { RerunsScreen }
import ./results_screen { ResultsScreen }
import ./run_menu { RunMenu }
import ./setup_screen { SetupScreen }
import ./status
import ./summary

// A run and its signed certificates go only once the analyst has said yes.
claim before lab.delete(_) { dialog.confirm returned true }
claim never uses notebook.Notebook.remove except [lab.delete]

// So does a failed control, a result that's outside its limits, or a control that one rests on. The
// yes is to that vial, in the very run that it's removed from.
claim before editing.remove_vial(run, vial_id) {
  status.bears_failure(run, vial_id) returned false
    or (status.bears_failure(run, vial_id) returned true and dialog.confirm returned true)
}

// All signing goes through lab.sign, which takes back a signature that couldn't be saved.
claim never uses notebook.Notebook.sign except [lab.sign]

type Command = undo | redo

const commands: List<shortcuts.Command<Command>> = [
  shortcuts.Command { id: :undo, label: "Undo", keys: "mod+z" },
  shortcuts.Command { id: :redo, label: "Redo", keys: "mod+shift+z" },
]

view Page() {
  var listener = shortcuts.Listener()

  <div
    class="app"
    on.keydown={
      command = @listener.press(event, commands) else return
      match command {
        :undo => lab.step_back()
        :redo => lab.step_forward()
      }
    }
  >
    <header class="masthead screen-only">
      <h1><Icon name={icons.flask_conical}/>"Baby Food Test Certificate"</h1>
      <p class="motto">"A result counts only between two controls that passed."</p>
      <button
        class="ghost icon"
        aria-label="Undo"
        data-tip="Undo"
        disabled={not lab.can_undo}
        on.click={lab.step_back()}
      >
        <Icon name={icons.undo_2}/>
      </button>
      <button
        class="ghost icon"
        aria-label="Redo"
        data-tip="Redo"
        disabled={not lab.can_redo}
        on.click={lab.step_forward()}
      >
        <Icon name={icons.redo_2}/>
      </button>
      <RunMenu/>
    </header>
    if lab.is_unreadable {
      <p class="alert danger" role="alert">
        "The runs saved in this browser couldn't be read, so this is the example. Their text is kept in the browser's storage."
      </p>
    }
    <div class="screens screen-only">
      <tabs.Tabs
        id="screens"
        aria-label="Screens"
        items={Screen.all}
        selected={navigation.screen}
        on.select={navigation.show(value)}
      >
        view label(screen) {
          {screen.label}
          if screen == :corrections and not lab.unexplained.is_empty() {
            " " <span class="badge warning">"{lab.unexplained.size}"</span>
          }
        }
      </tabs.Tabs>
      <p class="headline" role="status">{summary.headline(lab.current)}</p>
    </div>
    <main>
      <tabs.Panel key={lab.sheet.id} id="screens">
        match navigation.screen {
          :bench => <Bench/>
          :results => <ResultsScreen/>
          :reruns => <RerunsScreen/>
          :corrections => <CorrectionsScreen/>
          :certificates => <CertificatesScreen/>
          :setup => <SetupScreen/>
        }
      </tabs.Panel>
    </main>
    if lab.has_unsaved { <UnsavedWarning/> }
    <dialog.ConfirmDialog/>
    <toasts.ToastList/>
    <tooltips.Tooltips/>
  </div>
}

// It can't be dismissed, and stays at the foot of the window on every screen.
view UnsavedWarning() {
  <div class="unsaved alert danger screen-only" role="alert">
    if lab.is_cut_off {
      <p>
        <strong>"This tab can't save any more."</strong>
        " It would write over what another tab has saved. Copy what you've entered here, reload the page, and enter it again."
      </p>
    } else {
      <p>
        <strong>"Your changes couldn't be saved on this device."</strong>
        " Keep this tab open. If the browser's storage is full, delete an old run."
      </p>
      <button class="small" on.click={lab.try_saving()}>"Try again"</button>
    }
  </div>
}
