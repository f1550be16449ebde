// The page's state: the notebook, which is saved in the browser, and the run that's open. Other
// files change them only through the functions here.
import locale
import storage
import time
import extra/undo
import widgets/toasts
import ./certificate { Certificate }
import ./record { Correction, Kind, Reason, Step }
import ./register { Signature }
import ./run { Run }
import ./saving { saved_notebook }
import ./unsaved { Pending, Redone }

// `dragged` is the vial that was moved to reach this version, which the record needs when that's
// undone or redone.
data Version { run: Run, dragged: Int? }

var history = undo.History<Version>.new(max_steps: 200)
var last_dragged: Int? = none

// Undo would erase another tab's work, so the history ends when one saves.
live store = saved_notebook(on.outside_change: @history.clear(), on.redo: follow_redo(value))

// A run that was started here, and not saved, may have had to take another id.
fn follow_redo(redone: Redone) {
  @history.clear()
  @open_id.set(redone.id_now(@sheet.id))
}

pub live has_unsaved = @store.has_unsaved
pub live is_cut_off = @store.is_cut_off

pub fn try_saving() { @store.change(@sheet.id, (_, _) => ((), none)) }

// The next certificate number is also kept apart, so that it outlasts a notebook that can't be
// read.
live next_number = storage.slot<Int>("next-number", 1, area: :unsent)

task keep_next_number {
  restart on @store.book.next_number

  reached = @store.book.next_number
  if reached > @next_number.value { @next_number.change(it => it = max(it, reached)) }
}

// Each tab has its own open run. Until one is chosen, or if it has been deleted, that's the newest.
live open_id = storage.slot<Int>("open-run", 0, area: :session)

pub live sheets = @store.book.sheets
pub live sheet = @sheets[@store.book.position_of(@open_id.value) else (@sheets.size - 1)]
pub live is_unreadable = @store.is_unreadable
pub live current = @sheet.run
pub live corrections = @sheet.record.corrections
pub live unexplained = @corrections.filter(it => it.needs_reason()).map(it => it.number)
pub live can_undo = @history.can_undo()
pub live can_redo = @history.can_redo()

// Settles on the run that's showing, so that a newer one from another tab doesn't take its place.
task keep_open {
  restart on @sheet.id

  @open_id.set(@sheet.id)
}

pub fn open(id: Int) {
  if id != @sheet.id { @history.clear() }
  @open_id.set(id)
}

pub fn start(run: Run) {
  started = @store.change(@sheet.id, (book, _) => {
    id = book.add(run)
    (id, Pending { run_id: id, work: :started(run) })
  })

  open(started)
}

pub fn delete(run_id: Int) {
  @history.clear()
  @store.change(run_id, (book, id) => (book.remove(id), none))
}

// Changes the open run, as one step for Undo. If the change fails, none of it is kept. Returns
// none, and says why, if the run turns out to have been changed in another tab. A change that moves
// a vial has to give its id as `dragged`.
pub fn change<R: Owned, E>(
  make_change: fn(edit Run) -> R fails E,
  dragged: Int? = none,
) -> ignorable R? fails E {
  before = latest()
  var changed = Version { run: before.run, dragged }
  answer = make_change(edit changed.run)
  if changed.run != before.run {
    if not save(changed, :direct, dragged) { return none }
    @history.record(before)
  }

  answer
}

fn latest() -> Version { Version { run: @current, dragged: @last_dragged } }

// The history has only the run, so neither a signature nor anything in the record can be undone.
pub fn step_back() {
  var earlier = latest()
  if @history.undo(edit earlier) { save(earlier, :undo, copy @last_dragged) }
}

pub fn step_forward() {
  var later = latest()
  if @history.redo(edit later) { save(later, :redo, later.dragged) }
}

pub fn say_outdated() {
  toasts.show("Another tab had changed this run, so that wasn't done. Look again.", kind: :error)
}

// A tab that the browser has frozen misses other tabs' saves, and only catches up here.
fn save(changed: Version, kind: Kind, dragged: Int?) -> ignorable Bool {
  (seen, step) = (copy @current, Step { kind, at: Clock.now(), dragged })
  done = @store.change(@sheet.id, (book, id) => {
    effects = book.set_run(id, seen, changed.run, step)
    (effects, effects.map(_ => Pending { run_id: id, work: :edited(seen, changed.run, step) }))
  })

  effects = done else {
    say_outdated()
    return false
  }

  @last_dragged = changed.dragged
  voided = effects.voided.size
  if voided > 0 {
    toasts.show(
      "{voided.with_noun("signed certificate is", "signed certificates are")} now void.",
      kind: :warning,
    )
  }

  if effects.correction is some(it) and it.needs_reason() {
    toasts.show("Correction {it.number} cleared a failure, so it needs a reason.", kind: :warning)
  }

  true
}

// Returns false if another tab got there first.
pub fn give_reason(number: Int, reason: Reason) -> Bool {
  seen = copy (@corrections.get(number - 1) else return false)
  @store.change(@sheet.id, (book, id) => {
    if not unsaved.explain(edit book, id, seen, reason) { return (false, none) }
    (true, Pending { run_id: id, work: :explained(seen, reason) })
  })
}

pub type Signing = issued(count: Int) | correction_not_shown | not_saved

// Certificates that can't be saved are taken back, since a reload would forget them and give
// their numbers to others.
pub fn sign(drafts: [Certificate], shown: [Correction], signature: Signature) -> Signing {
  @next_number.read_again()
  first_free = @next_number.value
  issued = @store.change_if_saved(@sheet.id, (book, id) => {
    book.skip_to(first_free)
    book.sign(id, drafts, shown, signature)
  }) else return :not_saved

  :issued(issued else return :correction_not_shown)
}

pub fn today() -> time.Date {
  locale.local_date(Clock.now()) else panic("the device's clock is outside the calendar")
}
