// What's drawn in each cell of the bench sheet.
import locale
import ./columns { Column }
import ./editing
import ./lab
import ./nutrients { Nutrient }
import ./parts { StatusIcon }
import ./quantities { plain, shortened }
import ./rows { Row }
import ./status

pub view Cell(row: Row, column: Column, is_corrected: Bool) {
  if is_corrected {
    <span class="corrected" role="img" aria-label="Corrected"></span>
  }
  match column {
    :name => {
      <span class="vial-name" data-kind={row.kind}>
        <small>"{row.position + 1}"</small>
        " {row.name} "
        if row.kind == :rerun { <span class="badge">"rerun"</span> }
      </span>
    }
    :product => {
      if row.new_day is some(day) { <span class="new-day">{locale.date(day)}</span> }
      <span class="product">{row.product_name}</span>
    }
    :weight | :volume | :dilution => <Entry row={row} text={row.text_of(column)}/>
    :iron | :calcium | :sodium => if column.nutrient() is some(nutrient) {
      <ReadingCell row={row} nutrient={nutrient}/>
    }
  }
}

view Entry(row: Row, text: Text?) {
  if text is some(entered) {
    {entered}
  } else if row.kind != :control {
    <span class="blank" role="img" aria-label="Not entered"></span>
  }
}

view ReadingCell(row: Row, nutrient: Nutrient) {
  position = editing.position_of(lab.current, row.id) else return
  state = status.at(lab.current, position, nutrient) else return

  <span class="reading" data-status={state}>
    if row.readings().of(nutrient) is some(reading) {
      <span>{plain(shortened(reading))}</span>
      <StatusIcon state={state}/>
    } else {
      <span class="blank" role="img" aria-label="Not entered"></span>
    }
  </span>
}
