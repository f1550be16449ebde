// The end of a dialog's form.

// A form's fields are copies from when it opened, so saving them would undo any later change to
// `subject`, which is what the form edits, as that now stands.
pub view FormFooter<T: Equal + Copy + Owned>(
  subject: T,
  label: Str = "Save",
  is_ready: Bool = true,
  on.cancel,
) {
  var opened_on = subject

  live is_outdated = subject != @opened_on

  if @is_outdated {
    <p class="alert danger" role="alert">
      "This has been changed in another tab. Cancel, and open it again."
    </p>
  }
  <footer>
    <button type="button" on.click={on.cancel()}>"Cancel"</button>
    <button class="primary" disabled={@is_outdated or not is_ready}>{label}</button>
  </footer>
}
