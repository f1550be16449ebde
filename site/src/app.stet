import icons { Icon }
import widgets/dialog
import widgets/toasts
import ./bench { Bench }

view Page() {
  <div class="app">
    <header class="masthead">
      <h1><Icon name={icons.flask_conical}/>"Baby Food Test Certificate"</h1>
    </header>
    <main><Bench/></main>
    <dialog.ConfirmDialog/>
    <toasts.ToastList/>
  </div>
}
