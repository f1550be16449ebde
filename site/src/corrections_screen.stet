// The open run's record of corrections.
import browser
import icons { Icon }
import locale
import extra/data_table
import ./correction_parts { Changes, Consequences, Explanation, NumberAndTime }
import ./lab
import ./navigation
import ./reason_form { ReasonForm }
import ./reasons_needed { ReasonsNeeded }
import ./record { Correction }
import ./record_csv

fn download() {
  Files.download(File([record_csv.text(lab.corrections)], "corrections-{lab.current.date}.csv"))
}

fn column(field: Str, label: Str, width: data_table.Width? = none) -> data_table.Column {
  data_table.column(field, label, width: width, cell_class: "wrap", has_data: false)
}

pub view CorrectionsScreen() {
  // The number of the correction that's being given a reason.
  var explaining: Int? = none

  live columns = [
    column("correction", "Correction", width: 160),
    column("changes", "What changed"),
    column("consequences", "What it did"),
    column("reason", "Reason", width: 170),
  ]
  live table =
    data_table.table(lab.corrections.reversed(), it => "{it.number}", @columns, is_paged: false)

  task open_on_sought {
    restart on navigation.sought_correction

    if navigation.take_sought_correction() is some(number) { @explaining = number }
  }

  <ReasonsNeeded/>
  <section class="sheet">
    <header class="row">
      <hgroup>
        <h2>"Record of corrections"</h2>
        <p>"{lab.current.name}, {locale.date(lab.current.date)}"</p>
      </hgroup>
      <button class="small end screen-only" on.click={Window.print()}>
        <Icon name={icons.printer}/>"Print"
      </button>
      <button class="small screen-only" disabled={lab.corrections.is_empty()} on.click={download()}>
        <Icon name={icons.download}/>"Download CSV"
      </button>
    </header>
    if lab.corrections.is_empty() {
      <div class="empty">
        <Icon name={icons.pencil_line}/><p>"Nothing in this run has been corrected."</p>
      </div>
    } else {
      <data_table.Table table={@table} label="Corrections" class="corrections">
        view cell(correction, field) {
          <Cell correction={correction} field={field} on.explain={@explaining = correction.number}/>
        }
      </data_table.Table>
    }
  </section>
  if lab.corrections.first_where(it => it.number == @explaining) is some(correction) {
    <ReasonForm key={correction.number} correction={correction} on.close={@explaining = none}/>
  }
}

view Cell(correction: Correction, field: Str, on.explain) {
  match field {
    "correction" => <div class="serial">
      <NumberAndTime correction={correction}/>
    </div>
    "changes" => <Changes changes={correction.changes}/>
    "consequences" => <Consequences correction={correction}/>
    else => <div class="reason">
      <Explanation correction={correction}/>
      if correction.reason is none {
        <button
          class="small screen-only"
          class.ghost={not correction.needs_reason()}
          aria-label="Give a reason for correction {correction.number}"
          on.click={on.explain()}
        >
          "Give a reason"
        </button>
      }
    </div>
  }
}
