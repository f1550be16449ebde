// A certificate as it's printed. It draws only from the certificate itself, and never from the run.
import icons { Icon }
import locale
import ./certificate { Certificate, Line }
import ./nutrients { Nutrient }
import ./papers { Paper, number_text }
import ./quantities { plain }
import ./wording

pub view Document(paper: Paper) {
  it = paper.certificate

  <article
    class="document light"
    data-stage={paper.stage}
    aria-label="Certificate for {it.sample_code}"
  >
    <header>
      <Icon name={icons.flask_conical}/>
      <h2>"Certificate of Analysis"</h2>
      <p class="serial">{serial(paper)}</p>
    </header>
    <dl>
      <div><dt>"Sample"</dt><dd>{it.sample_code}</dd></div>
      <div><dt>"Product"</dt><dd>{it.product}</dd></div>
      <div><dt>"Customer"</dt><dd>{it.customer}</dd></div>
      <div><dt>"Run"</dt><dd>{it.run_name}</dd></div>
      <div>
        <dt>"Measured on"</dt>
        <dd>{wording.listed(it.days.map(day => locale.date(day, style: :long)))}</dd>
      </div>
      <div><dt>"One prepared serving"</dt><dd>"{plain(it.serving)} g of dry cereal"</dd></div>
    </dl>
    <table>
      <thead>
        <tr><th>"Nutrient"</th><th>"mg per serving"</th><th>"Limits, mg"</th><th>"Verdict"</th></tr>
      </thead>
      <tbody>
        for nutrient in Nutrient.all {
          <ResultRow nutrient={nutrient} line={it.lines.of(nutrient)}/>
        }
      </tbody>
    </table>
    <p class="conclusion" data-conclusion={it.conclusion()}>{conclusion(it)}</p>
    <p class="notes">
      "Under each nutrient are the recoveries of the controls read before and after it, both of which passed. "
      "“<” marks a reading too low to measure, with the limit adjusted for the sample's weight and dilution. "
      "Verdicts are reached before rounding. The liquid that a serving is made up with isn't counted."
    </p>
    <footer>
      <div class="signature">
        if paper.signed is some(signed) {
          <span class="name">{signed.signature.name}</span>
          <small>"Signed on {locale.date(signed.signature.date, style: :long)}"</small>
        } else {
          <span class="name"></span>
          <small>"Not valid until it's signed"</small>
        }
      </div>
      <span class="seal">{seal(paper)}</span>
    </footer>
  </article>
}

view ResultRow(nutrient: Nutrient, line: Line) {
  <tr class.outside={line.side != :within}>
    <th scope="row">
      "{nutrient.label} "
      <small>
        "{line.before.name} {line.before.recovery.text()}%, {line.after.name} {line.after.recovery.text()}%"
      </small>
    </th>
    <td class="amount">{line.amount.text()}</td>
    <td>{wording.range(line.limits)}</td>
    <td>{wording.verdict(line.side, line.limits)}</td>
  </tr>
}

fn serial(paper: Paper) -> Text {
  signed = paper.signed else return "Draft"
  number = number_text(signed.number)
  if paper.stage == :voided { return "{number} is void. It no longer stands for this run." }
  if signed.replaces.is_empty() { return number }
  "{number}, which replaces {wording.listed(signed.replaces.map(number_text))}"
}

fn conclusion(it: Certificate) -> Text {
  outside = Nutrient.all.filter(nutrient => it.lines.of(nutrient).side != :within)
  match it.conclusion() {
    :conforms => "This sample conforms to the customer's limits."
    :no_limits => "The customer has set no limits for this product."
    :does_not_conform => "This sample does not conform to the customer's limits for {wording.listed(outside.map(nutrient => nutrient.name))}."
  }
}

// The seal says that the certificate was issued, and never that the food is good.
fn seal(paper: Paper) -> Str {
  match paper.stage {
    :draft => "Draft"
    :issued => "Issued"
    :voided => "Void"
  }
}
