// The end of a dialog's form.

pub view FormFooter(label: Str = "Save", is_ready: Bool = true, on.cancel) {
  <footer>
    <button type="button" on.click={on.cancel()}>"Cancel"</button>
    <button class="primary" disabled={not is_ready}>{label}</button>
  </footer>
}
