// The certificates of the open run, to read and to print.
import icons { Icon }
import ./document { Document }
import ./lab
import ./papers { Paper, number_text }
import ./summary

pub view CertificatesScreen() {
  var chosen_id = ""

  live all = papers.all(lab.sheet)
  live chosen = @all.first_where(paper => paper.id() == @chosen_id) else @all.first()

  if @chosen is some(paper) {
    <div class="certificates">
      <section class="sheet screen-only">
        <header><h2>"Certificates"</h2></header>
        <ul>
          for other in @all key other.id() {
            <li>
              <Choice
                paper={other}
                aria-current={other.id() == paper.id()}
                on.click={@chosen_id = other.id()}
              />
            </li>
          }
        </ul>
      </section>
      <div class="reader">
        <div class="row screen-only">
          <button class="end" on.click={Window.print()}><Icon name={icons.printer}/>"Print"</button>
        </div>
        <Document paper={paper}/>
      </div>
    </div>
  } else {
    <section class="sheet">
      <div class="empty">
        <Icon name={icons.file_text}/>
        <p>
          "No sample is complete yet. Each needs all three of its results, between controls that passed."
        </p>
      </div>
    </section>
  }
}

view Choice(paper: Paper, ...button) {
  standing = summary.of_conclusion(paper.certificate.conclusion())

  <button class="plain choice" ...>
    <span>
      <strong>{paper.certificate.sample_code}</strong>
      <small>{paper.signed.map(it => number_text(it.number)) else "Not signed"}</small>
    </span>
    if paper.stage == :voided {
      <span class="standing" data-status="superseded">"Void"</span>
    } else {
      <span class="standing" data-status={standing.state}>{standing.label}</span>
    }
  </button>
}
