// The dialog in which the analyst puts her name to some certificates.
import unicode
import widgets/dialog
import widgets/toasts
import ./certificate { Certificate }
import ./lab
import ./register { Signature }
import ./summary

// It's kept from one signing to the next, but isn't saved, since a bench computer is often shared.
var signer = ""

fn sign(drafts: [Certificate]) {
  signature = Signature { name: unicode.trim(@signer), date: lab.today() }
  issued = lab.sign(drafts, signature) else {
    toasts.show(
      "Nothing was signed, since this browser couldn't save it. If its storage is full, delete an old run. Otherwise reload the page.",
      kind: :error,
    )
    return
  }

  if issued == drafts.size {
    toasts.show("Issued {issued.with_noun("certificate", "certificates")}.", kind: :success)
  } else {
    toasts.show(
      "Issued {issued} of {drafts.size}. The rest changed in another tab, so look at them again.",
      kind: :warning,
    )
  }
}

pub view SigningForm(drafts: List<Certificate>, on.close) {
  <dialog.AlertDialog aria-label="Sign off" on.close={on.close()}>
    <form
      on.submit={
        if unicode.trim(@signer).is_empty() { return }
        sign(drafts)
        on.close()
      }
    >
      <h2>"Sign {drafts.size.with_noun("certificate", "certificates")}"</h2>
      <ul class="list">
        for draft in drafts key draft.sample_code {
          standing = summary.of_conclusion(draft.conclusion())
          <li>
            <div>{draft.sample_code}</div>
            <span class="standing" data-status={standing.state}>{standing.label}</span>
          </li>
        }
      </ul>
      <label>
        "Your name"
        <input autofocus autocomplete="name" aria-label="Your name" value={edit @signer}/>
        <small>
          "Signing can't be undone. If the run later changes what a certificate says, that certificate becomes void."
        </small>
      </label>
      <footer>
        <button type="button" on.click={on.close()}>"Cancel"</button>
        <button class="primary" disabled={unicode.trim(@signer).is_empty()}>
          "Sign and issue"
        </button>
      </footer>
    </form>
  </dialog.AlertDialog>
}
