// The certificates of the open run, to read, sign and print.
import icons { Icon }
import locale
import ./certificate { Certificate }
import ./document { Document }
import ./lab
import ./papers { Paper, number_text }
import ./reasons_needed { ReasonsNeeded }
import ./signing_form { SigningForm }
import ./summary

// No paper has this id.
const all_issued = "all issued"

pub view CertificatesScreen() {
  var chosen_id = ""
  var signing: List<Certificate>? = none
  var today = lab.today()

  live all = papers.all(lab.sheet)
  live is_held = not lab.unexplained.is_empty()
  live issued = @all.filter(paper => paper.stage == :issued)
  live ready = @all
    .filter(paper => paper.stage == :draft and not is_early(paper))
    .map(paper => paper.certificate)

  // It's none while all the issued certificates are on show together.
  live chosen = if @chosen_id == all_issued and @issued.size > 1 {
    none
  } else {
    @all.first_where(paper => paper.id() == @chosen_id) else @all.first()
  }

  // The screen may be left open overnight.
  task follow_the_day {
    loop {
      await sleep(1m)
      @today = lab.today()
    }
  }

  fn is_early(paper: Paper) -> Bool {
    paper.stage == :draft and not paper.certificate.is_measured_by(@today)
  }

  <ReasonsNeeded/>
  if @all.is_empty() {
    <NoCertificates/>
  } else {
    <div class="certificates">
      <section class="sheet screen-only">
        <header class="row">
          <h2>"Certificates"</h2>
          if @ready.size > 1 {
            <button class="small end" disabled={@is_held} on.click={@signing = @ready}>
              "Sign all {@ready.size}"
            </button>
          }
        </header>
        <ul>
          for paper in @all key paper.id() {
            <li>
              <Choice
                paper={paper}
                is_early={is_early(paper)}
                aria-current={paper.id() == @chosen?.id()}
                on.click={@chosen_id = paper.id()}
              />
            </li>
          }
          if @issued.size > 1 {
            <li>
              <button
                class="plain choice"
                aria-current={@chosen is none}
                on.click={@chosen_id = all_issued}
              >
                <span>
                  <strong>"All issued certificates"</strong><small>"To print together"</small>
                </span>
              </button>
            </li>
          }
        </ul>
      </section>
      <div class="reader">
        <div class="row screen-only">
          <button class="end" on.click={Window.print()}><Icon name={icons.printer}/>"Print"</button>
          if @chosen is some(paper) and paper.stage == :draft {
            <button
              class="primary"
              disabled={@is_held or is_early(paper)}
              on.click={@signing = [paper.certificate]}
            >
              <Icon name={icons.pen_line}/>"Sign this certificate"
            </button>
          }
        </div>
        if @chosen is some(paper) {
          if is_early(paper) {
            <p class="alert warning screen-only">
              "This certificate can't be signed yet, since it gives a day after today, {locale.date(@today, style: :long)}. If that's a slip, correct the run's date or the vial's day."
            </p>
          }
          <Document paper={paper}/>
        } else {
          for paper in @issued key paper.id() { <Document paper={paper}/> }
        }
      </div>
    </div>
  }
  if @signing is some(shown) { <SigningForm drafts={shown} on.close={@signing = none}/> }
}

view NoCertificates() {
  <section class="sheet">
    <div class="empty">
      <Icon name={icons.file_text}/>
      <p>
        "No sample is complete yet. Each needs all three of its results, between controls that passed."
      </p>
    </div>
  </section>
}

view Choice(paper: Paper, is_early: Bool, ...button) {
  unsigned: Text = if is_early { "Can't be signed yet" } else { "Not signed" }
  standing = summary.of_conclusion(paper.certificate.conclusion())

  <button class="plain choice" ...>
    <span>
      <strong>{paper.certificate.sample_code}</strong>
      <small>{paper.signed.map(it => number_text(it.number)) else unsigned}</small>
    </span>
    if paper.stage == :voided {
      <span class="standing" data-status="superseded">"Void"</span>
    } else {
      <span class="standing" data-status={standing.state}>{standing.label}</span>
    }
  </button>
}
