// Keeps the notebook in the browser's storage, with a backlog of the work that couldn't be saved.
import json
import router
import storage
import ./notebook { Notebook }
import ./unsaved { Pending, Redone }

const notebook_key = "notebook"

// Once a save has failed, the slot takes in no other tab's, and won't save after one. `saved` is
// the text that was in storage then, and `pending` is this tab's work since.
data Backlog { saved: Text?, pending: List<Pending> = [], is_cut_off: Bool = false }

// The slot is private, so that no change can go round the backlog. `on.outside_change` runs when
// another tab's save is taken in, and `on.redo` just before unsaved work is put on top of one.
pub helper saved_notebook(on.outside_change, on.redo: Redone) {
  var backlog: Backlog? = none

  live slot = storage.slot(
    notebook_key,
    notebook.first_visit(),
    area: :unsent,
    shows_notice: false,
    on.outside_change: on.outside_change(),
  )

  pub live book = @slot.value
  pub live is_unreadable = @slot.is_unreadable
  pub live has_unsaved = @slot.has_failed
  pub live is_cut_off = @backlog?.is_cut_off == true

  // `make_change` is given the notebook, and the id that the run has in it now. It returns its
  // answer, and the work to do again if the save fails and another tab then saves.
  pub fn change<R: Owned>(
    run_id: Int,
    make_change: pure fn(edit Notebook, Int) -> (R, Pending?),
  ) -> ignorable R {
    write(run_id, id => @slot.change(changed => make_change(edit changed, id)))
  }

  // The same, for a change that mustn't stand unless it's saved. If it can't be, it's taken back
  // before anything is drawn, and this returns none.
  pub fn change_if_saved<R: Owned>(
    run_id: Int,
    make_change: pure fn(edit Notebook, Int) -> R,
  ) -> R? {
    write(run_id, id => {
      (before, answer) = @slot.change(changed => {
        was = copy changed
        (was, make_change(edit changed, id))
      })

      if not @slot.has_failed { return (some(answer), none) }
      @slot.change(changed => changed = copy before)
      (none, none)
    })
  }

  // Every change goes through here.
  fn write<R: Owned>(run_id: Int, change_slot: fn(Int) -> (R, Pending?)) -> R {
    (answer, work) = change_slot(catch_up(run_id))
    note_if_unsaved(work)
    answer
  }

  // If another tab has saved since this one failed to, does this tab's work again on what that one
  // saved. Returns the id that the run then has.
  fn catch_up(run_id: Int) -> Int {
    behind = copy (@backlog else return run_id)
    saved = Storage.get(:unsent, notebook_key)
    if saved == behind.saved { return run_id }

    redone = redo_on(saved, behind.pending) else {
      @backlog = Backlog { ..behind, is_cut_off: true }
      return run_id
    }

    on.redo(redone)
    @slot.set(redone.book)
    pending = behind.pending.map(it => Pending { ..it, run_id: redone.id_now(it.run_id) })
    @backlog = if @slot.has_failed { Backlog { saved, pending } } else { none }
    redone.id_now(run_id)
  }

  // Storage that has been cleared has nothing to lose, but text that can't be read may.
  fn redo_on(saved: Text?, pending: [Pending]) -> Redone? {
    text = saved else return Redone { book: @slot.value }
    unsaved.redo(pending, try json.try_decode<Notebook>(text))
  }

  fn note_if_unsaved(work: Pending?) {
    if not @slot.has_failed {
      @backlog = none
      return
    }

    if @backlog is none {
      @backlog = Backlog { saved: Storage.get(:unsent, notebook_key) }
    }

    run_ids = Set.of(@slot.value.sheets.map(it => it.id))
    if edit @backlog is some(behind) {
      if work is some(it) { behind.pending.push(it) }

      // The work on a run that has been deleted goes with it.
      behind.pending.retain(it => run_ids.has(it.run_id))
    }
  }

  task guard_unsaved_entries {
    run while @slot.has_failed

    await router.ask_before_leaving("Some entries couldn't be saved. Leave anyway?")
  }
}
