import ./certificate
import ./editing
import ./helpers { by_hand, control, day, portion, run_of }
import ./quantities { Reading }

// Two complete samples, of which the first has this reading.
fn reading(iron: Reading) -> Run {
  run_of([control(10), portion(1, iron), portion(2, 2), control(10)])
}

fn ada() -> Signature { Signature { name: "Ada", date: day() } }

fn reason() -> Reason { Reason { text: "A slip", name: "Ada", date: day() } }

type Which = oldest | newest
type Deed = start | sign(Which) | correct(Which) | delete(Which) | reload

fn pick(book: Notebook, which: Which) -> Worksheet {
  book.sheets[if which == :oldest { 0 } else { book.sheets.size - 1 }]
}

test "certificates are numbered 1, 2, 3 and so on, whatever is corrected or deleted" (
  steps: List<Deed>,
) {
  var book = first_visit(), issued = List<Int>()
  for turn, step in steps {
    match step {
      :start => _ = book.add(reading(2))
      :correct(which) => {
        sheet = pick(book, which)
        book.set_run(sheet.id, sheet.run, reading(if turn % 2 == 0 { 3 } else { 4 }), by_hand())
      }
      :delete(which) => book.remove(pick(book, which).id)
      :reload => {
        saved = json.encode(book)
        expect json.try_decode<Notebook>(saved) == book
        book = json.decode<Notebook>(saved)
      }
      :sign(which) => {
        sheet = pick(book, which)
        for it in sheet.record.corrections { _ = book.give_reason(sheet.id, it.number, reason()) }
        shown = copy pick(book, which).record.corrections
        count = book.sign(sheet.id, certificate.all(sheet.run), shown, ada())
        added = pick(book, which).register.signed[sheet.register.signed.size..].map(it => it.number)
        expect added.size == count
        issued.extend(added)
      }
    }
  }

  expect issued == List.filled_by(issued.size, i => i + 1)
}

test "a run that another tab has deleted can't be changed or signed" {
  var book = first_visit()
  id = book.add(reading(2))
  book.remove(id)
  before = copy book
  book.set_run(id, reading(2), reading(3), by_hand())
  expect book.sign(id, certificate.all(reading(2)), [], ada()) == 0
  expect book == before and book.add(reading(2)) != id
}

test "a sample that's added after Undo doesn't get the id of one that was undone" {
  var book = first_visit(), ids = Set<Int>()
  first = copy book.sheets[0]
  for _ in 0..2 {
    var longer = copy book.sheets[0].run
    editing.add_sample(edit longer)
    expect ids.add(longer.samples[8].id)
    expect book.set_run(first.id, copy book.sheets[0].run, longer, by_hand()) is not none
    expect book.set_run(first.id, longer, first.run, by_hand()) is not none
  }
}

test "a step's correction is numbered, dated and saved with it, and names what it made void" {
  var book = first_visit()
  id = book.add(reading(2))
  _ = book.sign(id, certificate.all(reading(2)), [], ada())
  book.set_run(id, reading(2), reading(3), by_hand())
  book.set_run(id, reading(2), reading(4), by_hand())  // This one is out of date.
  book.set_run(id, reading(3), reading(2), Step { kind: :undo, at: Clock.now() + 1h })
  saved = json.decode<Notebook>(json.encode(book))
  expect saved == book and saved.sheets[0].record.corrections.is_empty()
  expect saved.sheets[1].record.corrections.map(
    it => (it.number, it.kind.label, it.at - Clock.now(), it.voided)
  ) == [(1, "Edit", 0s, [1]), (2, "Undo", 1h, [])]
}

test "nothing is signed until a correction that cleared a failure has a reason, shown with it" {
  var book = first_visit()
  first = copy book.sheets[0].run
  var passing = copy first
  passing.vials[3].readings.sodium = 2.3
  book.set_run(1, first, passing, by_hand())
  (drafts, unexplained) = (certificate.all(passing), copy book.sheets[0].record.corrections)
  expect book.sign(1, drafts, unexplained, ada()) is none

  // Another run isn't held up.
  other = book.add(reading(2))
  expect book.sign(other, certificate.all(reading(2)), [], ada()) == 2

  expect book.give_reason(1, 1, reason())
  expect book.sign(1, drafts, [], ada()) is none
    and book.sign(1, drafts, unexplained, ada()) is none
  expect book.sheets[0].register.signed.is_empty()
  expect book.sign(1, drafts, copy book.sheets[0].record.corrections, ada()) == 4
}
