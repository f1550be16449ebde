// The open run's record of corrections.
import icons { Icon }
import locale
import extra/data_table
import ./correction_parts { Changes, Consequences, When }
import ./lab
import ./record { Correction }

fn column(field: Str, label: Str, width: data_table.Width? = none) -> data_table.Column {
  data_table.column(field, label, width: width, cell_class: "wrap", has_data: false)
}

pub view CorrectionsScreen() {
  live columns = [
    column("correction", "Correction", width: 190),
    column("changes", "What changed"),
    column("consequences", "What it did"),
  ]
  live table =
    data_table.table(lab.corrections.reversed(), it => "{it.number}", @columns, is_paged: false)

  <section class="sheet">
    <header class="row">
      <hgroup>
        <h2>"Record of corrections"</h2>
        <p>"{lab.current.name}, {locale.date(lab.current.date)}"</p>
      </hgroup>
    </header>
    if lab.corrections.is_empty() {
      <div class="empty">
        <Icon name={icons.pencil_line}/><p>"Nothing in this run has been corrected."</p>
      </div>
    } else {
      <data_table.Table table={@table} label="Corrections" class="corrections">
        view cell(correction, field) { <Cell correction={correction} field={field}/> }
      </data_table.Table>
    }
  </section>
}

view Cell(correction: Correction, field: Str) {
  match field {
    "correction" => <div class="serial">
      <strong>"Correction {correction.number} "</strong><When correction={correction}/>
    </div>
    "changes" => <Changes changes={correction.changes}/>
    else => <Consequences correction={correction}/>
  }
}
