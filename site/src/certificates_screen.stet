// The certificates of the open run, to read, sign and print.
import icons { Icon }
import ./certificate { Certificate }
import ./document { Document }
import ./lab
import ./papers { Paper, number_text }
import ./signing_form { SigningForm }
import ./summary

// No paper has this id.
const all_issued = "all issued"

pub view CertificatesScreen() {
  var chosen_id = ""
  var signing: List<Certificate>? = none

  live all = papers.all(lab.sheet)
  live issued = @all.filter(paper => paper.stage == :issued)
  live drafts = @all.filter(paper => paper.stage == :draft).map(paper => paper.certificate)

  // It's none while all the issued certificates are on show together.
  live chosen = if @chosen_id == all_issued and @issued.size > 1 {
    none
  } else {
    @all.first_where(paper => paper.id() == @chosen_id) else @all.first()
  }

  if @all.is_empty() {
    <NoCertificates/>
  } else {
    <div class="certificates">
      <section class="sheet screen-only">
        <header class="row">
          <h2>"Certificates"</h2>
          if @drafts.size > 1 {
            <button class="small end" on.click={@signing = @drafts}>
              "Sign all {@drafts.size}"
            </button>
          }
        </header>
        <ul>
          for paper in @all key paper.id() {
            <li>
              <Choice
                paper={paper}
                aria-current={paper.id() == @chosen?.id()}
                on.click={@chosen_id = paper.id()}
              />
            </li>
          }
          if @issued.size > 1 {
            <li>
              <button
                class="plain choice"
                aria-current={@chosen is none}
                on.click={@chosen_id = all_issued}
              >
                <span>
                  <strong>"All issued certificates"</strong><small>"To print together"</small>
                </span>
              </button>
            </li>
          }
        </ul>
      </section>
      <div class="reader">
        <div class="row screen-only">
          <button class="end" on.click={Window.print()}><Icon name={icons.printer}/>"Print"</button>
          if @chosen is some(paper) and paper.stage == :draft {
            <button class="primary" on.click={@signing = [paper.certificate]}>
              <Icon name={icons.pen_line}/>"Sign this certificate"
            </button>
          }
        </div>
        if @chosen is some(paper) {
          <Document paper={paper}/>
        } else {
          for paper in @issued key paper.id() { <Document paper={paper}/> }
        }
      </div>
    </div>
  }
  if @signing is some(shown) { <SigningForm drafts={shown} on.close={@signing = none}/> }
}

view NoCertificates() {
  <section class="sheet">
    <div class="empty">
      <Icon name={icons.file_text}/>
      <p>
        "No sample is complete yet. Each needs all three of its results, between controls that passed."
      </p>
    </div>
  </section>
}

view Choice(paper: Paper, ...button) {
  standing = summary.of_conclusion(paper.certificate.conclusion())

  <button class="plain choice" ...>
    <span>
      <strong>{paper.certificate.sample_code}</strong>
      <small>{paper.signed.map(it => number_text(it.number)) else "Not signed"}</small>
    </span>
    if paper.stage == :voided {
      <span class="standing" data-status="superseded">"Void"</span>
    } else {
      <span class="standing" data-status={standing.state}>{standing.label}</span>
    }
  </button>
}
