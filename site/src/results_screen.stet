// Every sample's amounts per serving, against its customer's limits.
import browser
import icons { Icon }
import extra/data_table
import ./gauge { Gauge }
import ./lab
import ./navigation
import ./nutrients { Nutrient }
import ./parts { StatusIcon }
import ./results
import ./status
import ./summary
import ./wording

fn download() {
  Files.download(File([summary.as_csv(lab.current)], "results-{lab.current.date}.csv"))
}

pub view ResultsScreen() {
  live columns = [data_table.column("code", "Sample", cell_class: "card-top")]
    + Nutrient.all.map(
      it => data_table.column(it.name, it.label, cell_class: "wrap", has_data: false)
    )
    + [data_table.column("standing", "Standing", cell_class: "card-top")]
  live table =
    data_table.table(summary.rows(lab.current), row => "{row.id}", @columns, is_paged: false)

  <section class="sheet">
    <header class="row">
      <hgroup>
        <h2>"Amounts per prepared serving"</h2>
        <p>"An amount appears once the controls before and after it have both passed."</p>
      </hgroup>
      <button class="small end" disabled={lab.current.samples.is_empty()} on.click={download()}>
        <Icon name={icons.download}/>"Download CSV"
      </button>
    </header>
    <data_table.Table
      table={@table}
      label="Results"
      class="results"
      empty="There are no samples yet. Add one on the bench sheet."
    >
      view cell(row, field) {
        if Nutrient.from_name(field) is some(nutrient) {
          <ResultCell sample_id={row.id} nutrient={nutrient}/>
        } else if field == "code" {
          <div class="sample"><strong>{row.code}</strong><small>{row.product}</small></div>
        } else {
          <span class="standing" data-status={row.standing.state}>{row.standing.label}</span>
        }
      }
    </data_table.Table>
  </section>
}

view ResultCell(sample_id: Int, nutrient: Nutrient) {
  attempt = results.deciding_attempt(lab.current, sample_id, nutrient)
  product = lab.current.product_of(sample_id) else return
  allowed = product.limits.of(nutrient)
  state = status.of_attempt(attempt)

  <button
    class="plain result"
    data-status={state}
    data-nutrient={nutrient}
    on.click={
      if attempt is some(it) {
        navigation.show_vial(lab.current.vials[it.position].id)
      } else {
        navigation.show(:reruns)
      }
    }
  >
    if attempt?.outcome is some(:settled(finding)) {
      <span class="top">
        <strong>"{finding.amount.text()} mg"</strong>
        if state == :outside {
          <span class="verdict">
            <StatusIcon state={state}/>{wording.verdict(finding.side, allowed)}
          </span>
        }
      </span>
      <Gauge amount={finding.amount} allowed={allowed}/>
      <small>{wording.range(allowed)}</small>
    } else {
      <span class="verdict"><StatusIcon state={state}/>{state.label}</span>
      <small>{wording.reason(lab.current, attempt, nutrient)}</small>
    }
  </button>
}
