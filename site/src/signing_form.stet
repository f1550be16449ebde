// The dialog in which the analyst puts her name to some certificates.
import unicode
import widgets/dialog
import widgets/toasts
import ./certificate { Certificate }
import ./correction_parts { Changes, Consequences, Explanation, NumberAndTime }
import ./lab
import ./record { Correction }
import ./register { Signature }
import ./summary

// It's kept from one signing to the next, but isn't saved, since a bench computer is often shared.
var signer = ""

fn sign(drafts: [Certificate], shown: [Correction]) {
  match lab.sign(drafts, shown, Signature { name: unicode.trim(@signer), date: lab.today() }) {
    :issued(count) if count == drafts.size =>
      toasts.show("Issued {count.with_noun("certificate", "certificates")}.", kind: :success)
    :issued(count) => toasts.show(
      "Issued {count} of {drafts.size}. The rest changed in another tab, so look at them again.",
      kind: :warning,
    )
    :correction_not_shown => toasts.show(
      "Nothing was signed, since another tab has made a correction that cleared a failure. You have to see it, with its reason, before you sign.",
      kind: :error,
    )
    :not_saved => toasts.show(
      "Nothing was signed, since this browser couldn't save it. If its storage is full, delete an old run. Otherwise reload the page.",
      kind: :error,
    )
  }
}

pub view SigningForm(drafts: List<Certificate>, on.close) {
  // These stay as they were when the dialog opened, so that none can slip in where she has already
  // read.
  var shown = lab.corrections.filter(it => it.clears_failure())

  <dialog.AlertDialog aria-label="Sign off" on.close={on.close()}>
    <form
      on.submit={
        if unicode.trim(@signer).is_empty() { return }
        sign(drafts, @shown)
        on.close()
      }
    >
      // The focus starts here, since on the name it would scroll past all that she has to read.
      <h2 tabindex="-1" autofocus>"Sign {drafts.size.with_noun("certificate", "certificates")}"</h2>
      <Tally failing={drafts.count(it => it.conclusion() == :does_not_conform)}/>
      <Corrections clearing={@shown} others={lab.corrections.count(it => not it.clears_failure())}/>
      <ul class="list">
        for draft in drafts key draft.sample_code {
          standing = summary.of_conclusion(draft.conclusion())
          <li>
            <div>{draft.sample_code}</div>
            <span class="standing" data-status={standing.state}>{standing.label}</span>
          </li>
        }
      </ul>
      <label>
        "Your name"
        <input autocomplete="name" aria-label="Your name" value={edit @signer}/>
        <small>
          "Signing can't be undone. If the run later changes what a certificate says, that certificate becomes void."
        </small>
      </label>
      <footer>
        <button type="button" on.click={on.close()}>"Cancel"</button>
        <button class="primary" disabled={unicode.trim(@signer).is_empty()}>
          "Sign and issue"
        </button>
      </footer>
    </form>
  </dialog.AlertDialog>
}

view Tally(failing: Int) {
  if failing == 0 {
    <p class="tally muted">"No certificate here is outside its limits."</p>
  } else {
    <p class="tally alert danger">
      "{failing.with_noun("certificate doesn't", "certificates don't")} conform."
    </p>
  }
}

view Corrections(clearing: List<Correction>, others: Int) {
  <section class="shown-corrections" aria-label="Corrections">
    if not clearing.is_empty() {
      <h3>"{clearing.size.with_noun("correction", "corrections")} cleared a failure"</h3>
    }
    for correction in clearing {
      <article>
        <p><NumberAndTime correction={correction}/></p>
        <Changes changes={correction.changes}/>
        <Consequences correction={correction}/>
        <Explanation correction={correction}/>
      </article>
    }
    if others > 0 {
      <p class="muted">
        "{others.with_noun("other correction", "other corrections")} cleared no failure."
      </p>
    } else if clearing.is_empty() {
      <p class="muted">"Nothing in this run has been corrected."</p>
    }
  </section>
}
