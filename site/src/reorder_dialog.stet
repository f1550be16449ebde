// The dialog for putting the vials in the order in which they were really read.
import extra/sortable { Sortable }
import widgets/dialog
import ./lab
import ./rows { Row }

pub view ReorderDialog(on.close) {
  <dialog.Dialog aria-label="Reorder the vials" on.close={on.close()}>
    <form on.submit={on.close()}>
      <h2>"Reorder the vials"</h2>
      <p class="muted">
        "Drag them into the order in which the instrument read them. That order decides which controls each sample rests on."
      </p>
      <Sortable
        items={rows.all(lab.current)}
        id={row => row.id}
        name={row => row.name}
        label="Vials"
        flow={:across}
        class="rack"
        on.move={lab.change(run => value.apply(edit run.vials, vial => vial.id), dragged: value.id)}
      >
        view row(vial) {
          <span data-kind={vial.kind}>
            <small>"{vial.position + 1} "</small>{vial.name} if vial.kind == :rerun { " rerun" }
          </span>
        }
      </Sortable>
      <footer><button class="primary">"Done"</button></footer>
    </form>
  </dialog.Dialog>
}
