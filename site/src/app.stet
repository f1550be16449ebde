import icons { Icon }
import widgets/dialog
import widgets/tabs
import widgets/toasts
import widgets/tooltips
import ./bench { Bench }
import ./certificates_screen { CertificatesScreen }
import ./lab
import ./navigation { Screen }
import ./reruns_screen { RerunsScreen }
import ./results_screen { ResultsScreen }
import ./setup_screen { SetupScreen }
import ./summary

view Page() {
  <div class="app">
    <header class="masthead screen-only">
      <h1><Icon name={icons.flask_conical}/>"Baby Food Test Certificate"</h1>
    </header>
    <div class="screens screen-only">
      <tabs.Tabs
        id="screens"
        aria-label="Screens"
        items={Screen.all}
        selected={navigation.screen}
        on.select={navigation.show(value)}
      >
        view label(screen) { {screen.label} }
      </tabs.Tabs>
      <p class="headline" role="status">{summary.headline(lab.current)}</p>
    </div>
    <main>
      <tabs.Panel id="screens">
        match navigation.screen {
          :bench => <Bench/>
          :results => <ResultsScreen/>
          :reruns => <RerunsScreen/>
          :certificates => <CertificatesScreen/>
          :setup => <SetupScreen/>
        }
      </tabs.Panel>
    </main>
    <dialog.ConfirmDialog/>
    <toasts.ToastList/>
    <tooltips.Tooltips/>
  </div>
}
