// The page's state: the notebook, which is saved in the browser, and the run that's open. Other
// files change them only through the functions here.
import storage
import ./notebook
import ./run { Run }

live store = storage.slot("notebook", notebook.first_visit(), area: :unsent)

pub live sheet = @store.value.sheets[0]
pub live current = @sheet.run

// Changes the open run. If the change fails, none of it is kept.
pub fn change<R: Owned, E>(make_change: fn(edit Run) -> R fails E) -> ignorable R fails E {
  var changed = copy @current
  answer = make_change(edit changed)
  save(changed)
  answer
}

fn save(changed: Run) {
  id = @sheet.id
  @store.change(book => {
    if book.position_of(id) is some(position) { book.sheets[position].run = copy changed }
  })
}
