// The page's state: the notebook, which is saved in the browser, and the run that's open. Other
// files change them only through the functions here.
import json
import locale
import router
import storage
import time
import extra/undo
import widgets/toasts
import ./certificate { Certificate }
import ./notebook { Notebook }
import ./record { Correction, Kind, Reason, Step }
import ./register { Signature }
import ./run { Run }
import ./unsaved { Change, Redone }

// `dragged` is the vial that was moved to reach this version, which the record needs when that's
// undone or redone.
data Version { run: Run, dragged: Int? }

var history = undo.History<Version>.new(max_steps: 200)
var last_dragged: Int? = none

const notebook_key = "notebook"

// Undo would erase another tab's work, so the history ends when one saves.
live store = storage.slot(
  notebook_key,
  notebook.first_visit(),
  area: :unsent,
  shows_notice: false,
  on.outside_change: @history.clear(),
)

// Once a save has failed, the store takes in no other tab's, and won't save after one. `saved` is
// the text that was in storage then, and `changes` are this tab's since.
data Backlog { saved: Text?, changes: List<Change> = [], is_cut_off: Bool = false }

var backlog: Backlog? = none

pub live has_unsaved = @store.has_failed
pub live is_cut_off = @backlog?.is_cut_off == true

// Call this before each change to the store. If another tab has saved since this one failed to, it
// does this tab's changes again on what that one saved. Returns the id that the run then has.
fn catch_up(run_id: Int) -> ignorable Int {
  behind = copy (@backlog else return run_id)
  saved = Storage.get(:unsent, notebook_key)
  if saved == behind.saved { return run_id }

  redone = redo_on(saved, behind.changes) else {
    @backlog = Backlog { ..behind, is_cut_off: true }
    return run_id
  }

  showing = @sheet.id
  @history.clear()
  @store.set(redone.book)
  @open_id.set(redone.id_now(showing))
  changes = behind.changes.map(it => Change { ..it, run_id: redone.id_now(it.run_id) })
  @backlog = if @store.has_failed { Backlog { saved, changes } } else { none }
  redone.id_now(run_id)
}

// Storage that has been cleared has nothing to lose, but text that can't be read may.
fn redo_on(saved: Text?, changes: [Change]) -> Redone? {
  text = saved else return Redone { book: @store.value }
  unsaved.redo(changes, try json.try_decode<Notebook>(text))
}

// Call this after each change to the store.
fn note_if_unsaved(change: Change? = none) {
  if not @store.has_failed {
    @backlog = none
    return
  }

  if @backlog is none {
    @backlog = Backlog { saved: Storage.get(:unsent, notebook_key) }
  }

  if edit @backlog is some(behind) and change is some(it) { behind.changes.push(it) }
}

pub fn try_saving() {
  catch_up(@sheet.id)
  @store.change(_ => {})
  note_if_unsaved()
}

task guard_unsaved_entries {
  run while @store.has_failed

  await router.ask_before_leaving("Some entries couldn't be saved. Leave anyway?")
}

// The next certificate number is also kept apart, so that it outlasts a notebook that can't be
// read.
live next_number = storage.slot<Int>("next-number", 1, area: :unsent)

task keep_next_number {
  restart on @store.value.next_number

  reached = @store.value.next_number
  if reached > @next_number.value { @next_number.change(it => it = max(it, reached)) }
}

// Each tab has its own open run. Until one is chosen, or if it has been deleted, that's the newest.
live open_id = storage.slot<Int>("open-run", 0, area: :session)

pub live sheets = @store.value.sheets
pub live sheet = @sheets[@store.value.position_of(@open_id.value) else (@sheets.size - 1)]
pub live is_unreadable = @store.is_unreadable
pub live current = @sheet.run
pub live corrections = @sheet.record.corrections
pub live unexplained = @corrections.filter(it => it.needs_reason()).map(it => it.number)
pub live can_undo = @history.can_undo()
pub live can_redo = @history.can_redo()

// Settles on the run that's showing, so that a newer one from another tab doesn't take its place.
task keep_open {
  restart on @sheet.id

  @open_id.set(@sheet.id)
}

pub fn open(id: Int) {
  if id != @sheet.id { @history.clear() }
  @open_id.set(id)
}

pub fn start(run: Run) {
  catch_up(@sheet.id)
  id = @store.change(book => book.add(run))
  note_if_unsaved(Change { run_id: id, work: :started(run) })
  open(id)
}

pub fn delete(run_id: Int) {
  id = catch_up(run_id)
  @history.clear()
  @store.change(book => book.remove(id))
  note_if_unsaved()
  if @store.value.position_of(id) is none and edit @backlog is some(behind) {
    behind.changes.retain(it => it.run_id != id)
  }
}

// Changes the open run, as one step for Undo. If the change fails, none of it is kept. Returns
// none, and says why, if the run turns out to have been changed in another tab. A change that moves
// a vial has to give its id as `dragged`.
pub fn change<R: Owned, E>(
  make_change: fn(edit Run) -> R fails E,
  dragged: Int? = none,
) -> ignorable R? fails E {
  before = latest()
  var changed = Version { run: before.run, dragged }
  answer = make_change(edit changed.run)
  if changed.run != before.run {
    if not save(changed, :direct, dragged) { return none }
    @history.record(before)
  }

  answer
}

fn latest() -> Version { Version { run: @current, dragged: @last_dragged } }

// The history has only the run, so neither a signature nor anything in the record can be undone.
pub fn step_back() {
  var earlier = latest()
  if @history.undo(edit earlier) { save(earlier, :undo, copy @last_dragged) }
}

pub fn step_forward() {
  var later = latest()
  if @history.redo(edit later) { save(later, :redo, later.dragged) }
}

pub fn say_outdated() {
  toasts.show("Another tab had changed this run, so that wasn't done. Look again.", kind: :error)
}

// A tab that the browser has frozen misses other tabs' saves, and only catches up here.
fn save(changed: Version, kind: Kind, dragged: Int?) -> ignorable Bool {
  (seen, step) = (copy @current, Step { kind, at: Clock.now(), dragged })
  id = catch_up(@sheet.id)
  done = @store.change(book => book.set_run(id, seen, changed.run, step))
  note_if_unsaved(done.map(_ => Change { run_id: id, work: :edited(seen, changed.run, step) }))
  effects = done else {
    say_outdated()
    return false
  }

  @last_dragged = changed.dragged
  voided = effects.voided.size
  if voided > 0 {
    toasts.show(
      "{voided.with_noun("signed certificate is", "signed certificates are")} now void.",
      kind: :warning,
    )
  }

  if effects.correction is some(it) and it.needs_reason() {
    toasts.show("Correction {it.number} cleared a failure, so it needs a reason.", kind: :warning)
  }

  true
}

// Returns false if another tab got there first.
pub fn give_reason(number: Int, reason: Reason) -> Bool {
  seen = copy (@corrections.get(number - 1) else return false)
  id = catch_up(@sheet.id)
  is_given = @store.change(book => unsaved.explain(edit book, id, seen, reason))
  note_if_unsaved(
    if is_given { Change { run_id: id, work: :explained(seen, reason) } } else { none }
  )
  is_given
}

pub type Signing = issued(count: Int) | correction_not_shown | not_saved

// Certificates that can't be saved are taken back before anything is drawn, since a reload would
// forget them and give their numbers to others.
pub fn sign(drafts: [Certificate], shown: [Correction], signature: Signature) -> Signing {
  @next_number.read_again()
  (id, first_free) = (catch_up(@sheet.id), @next_number.value)
  (unsigned, issued) = @store.change(book => {
    before = copy book
    book.skip_to(first_free)
    (before, book.sign(id, drafts, shown, signature))
  })

  is_saved = not @store.has_failed
  if not is_saved { @store.change(book => book = copy unsigned) }
  note_if_unsaved()
  if is_saved { :issued(issued else return :correction_not_shown) } else { :not_saved }
}

pub fn today() -> time.Date {
  locale.local_date(Clock.now()) else panic("the device's clock is outside the calendar")
}
