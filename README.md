# Baby Food Test Certificate

This page is for an analyst who has measured iron, calcium and sodium in infant cereals, and has to sign off the results. It turns each reading into an amount per prepared serving, traces each failed control to the samples around it, and compares what's left with the customer's limits. Complete samples get certificates, and the rest go on a rerun list.

It runs in the browser, with no server. It's written in Stet, whose pages are experimental, and has been tried only in Chromium.

    stet run --watch    # serves it at http://127.0.0.1:8080
    stet test           # runs the tests, many of them in Chromium
    stet prove          # proves the claims

## From a failed control to eight certificates

The page opens on a made-up run of eight samples, whose limits aren't anyone's real ones. It says "4 of 8 samples complete (1 outside limits), 4 to rerun."

1. On the **Bench sheet**, click QC-3, in vial 8. It read 8.62 mg/L of calcium where it holds 10, which is outside its tolerance of 10%. The chart and the side panel show that it rules out IC-104, IC-105 and IC-106.
2. Open **Reruns**. It lists those three for calcium, and also IC-107, which read over the instrument's range and needs a dilution of ×4. Press **Add 4 reruns to the run**, leave the day as today, and press **Add them**.
3. The bench sheet now has the four reruns between two new controls. Click vial 14's cell under **Ca mg/L**, and type these six readings, with Enter after each.

   | Vial | Type | Calcium per serving |
   |-|-|-|
   | 14, QC-6 | `10.1` | |
   | 15, IC-104 | `12.9` | 128 mg |
   | 16, IC-105 | `12.4` | 124 mg |
   | 17, IC-106 | `13.3` | 99.6 mg |
   | 18, IC-107 | `14.6` | 147 mg |
   | 19, QC-7 | `9.9` | |

4. The page now says "8 of 8 samples complete (1 outside limits)." Click IC-107's rerun to see its working. An amount is the reading × the volume in litres × the dilution ÷ the weight × the dry cereal in a serving:

       14.6 mg/L × 0.05 L × 4 ÷ 0.4979 g × 25 g = 146.6… mg, which is shown as 147 mg

5. Open **Certificates**, press **Sign all 8**, type your name, and press **Sign and issue**. That issues No. 0001 to No. 0008. Seven conform, and IC-103's doesn't, since its sodium is 30.004 mg against a maximum of 30. Choose **All issued certificates** to print them together.

For your own samples, **New run** lays out a blank run of up to 200. Set each product's customer, serving and limits, and each nutrient's measurable range and control tolerance, under **Limits**. Then type or paste the entries in the order that the vials were read. The side panel changes a vial's day and a control's known strengths. **Results** has each amount against its limits, and **Corrections** has the printable record and takes its reasons. Both download as CSV.

## What's proved, and what's only tested

| Subject | Proved for every run | Only tested |
|-|-|-|
| [Controls](#controls-and-days) | A result counts only between two controls that passed on its day. | Each vial gets the right day. |
| [Results](#results) | A low reading is never zero, and rounding never changes a verdict. | The wording and the number of digits are right. |
| [Reruns](#reruns) | A sample is either certified or outstanding, and no rerun hides a failure. | The advice is right, and corrections reach reruns. |
| [Certificates](#certificates) | One is in force only while its run gives it, and the saved runs never give out a number twice. | The dialog signs what it lists, with the right name and date. |
| [Corrections](#the-record-of-corrections) | A cleared failure is recorded, and holds up signing until it has a reason. | The old and new values are right, and routine work is left out. |
| [Typing](#typing-and-removing) and [pasting](#pasting) | A failed control or result is removed only after a yes. | Text is read rightly, and reaches its cell or is reported. |
| [Saving](#saving) and [two tabs](#two-tabs) | An edit doesn't write over another tab's entries. | Work is saved and read back. |

The proofs reach the figures, their text and the verdicts. That a screen, the chart, a printout or a CSV puts each in its place is only tested, and so is Undo. The rules on edits, numbers, signed certificates and the record are proved for each change that the page makes, starting from a first visit, but not that the change gets saved. The ranges of the numbers, and that a reason and its name aren't blank, are checked as they're entered or read from storage.

**The page trusts what it's told.** The proofs take the entries and their days as they stand, so a correction can make a failure go away, though it leaves a record. A signature is a typed name, a correction doesn't say who made it, its time is the device's, and anyone who can edit the browser's storage can edit the record. So it isn't a regulated laboratory's system of record.

## The rules

A rule is proved only if it's marked so, and the others are at most tested. A result is *valid* if it could be reported, *ruled out* if it calls for a rerun, and otherwise *waiting* for an entry of its own or a control's. A *failure* is a valid result outside its limits, or a vial that's ruled out.

### Controls and days

- **Proved: a result is certified only when the controls before and after it both passed, on its own day.** Those are the nearest on each side, and one that's missing or unread hasn't passed. A control passes when it reads within its tolerance and the measurable range.
- **Proved: a failed control rules out just the samples that have no other control between it and them,** and only for the nutrient that it failed. A control from another day rules them out for all three, whether or not it has been read. Either way it's given as the reason.
- **Proved: nothing is held back without cause.** A measurable reading with its weight, volume and dilution is valid if both controls passed on its day. A result that's waiting or ruled out really has the gap or the fault that's given for it.
- A vial's day is the run's date, unless it has been given its own, as reruns are. It then keeps that day when the run's date is corrected, even if the two were the same. An added vial takes the day of the one before it, and a moved one keeps its day. The bench sheet marks where the day changes.
- Correcting a vial's day also corrects the vials straight after it that had the same day, as one step for Undo.

### Results

- **Proved: a reading too low to measure is reported as less than a limit, and never as zero.** That goes for zero and negative readings too, down to minus the lowest measurable one. The limit is the lowest measurable reading, carried through the sample's own dilution and weight, and rounded up by at most 1%. Its verdict is one that every smaller amount would get. It's valid on the same terms as a measurable reading, unless one of the customer's limits lies under it, and then it's rerun.
- **Proved: a reading over the range is never reported, and no certificate in force rests on one below minus the lowest measurable reading.** Such a far negative reading is ruled out on the same terms as one over the range, and no other is ruled out for that reason.
- **Proved: rounding never turns a failure into a pass,** or a pass into a failure. Verdicts come from exact fractions, and the rounded amount is on the same side of each limit as the exact one, and within 0.5% of it. The text of a figure or a limit leaves out nothing but zeros at its end, and a less-than has its "<". A control's recovery isn't rounded across its tolerance either.
- **Proved: results and controls are judged by all six places of a reading.** The shorter one for the bench sheet is the nearest number with four, and a half goes away from zero.
- The working, the record, and a cell that's opened or copied have the whole reading. So a change in the sixth place is a correction, though the cell may look the same.
- A figure has three significant digits, or is a whole number from 100 up. It gets more when its verdict needs them, as 30.00004 does against a maximum of 30.
- A value that's exactly on a limit is within it, for samples and for controls. No allowance is made for measurement uncertainty.
- The liquid in a prepared serving doesn't count, and the certificate says so.
- Every sample has all three nutrients on Results and in its CSV. One that no vial is for needs a rerun.

### Reruns

- **Proved: each sample has either a certificate or something outstanding,** and never both. What's outstanding is just the nutrients that can't be reported. Each that's ruled out, or that no vial is for, is planned a vial, and no other is. So none is stuck, since the rest only wait for an entry.
- **Proved: a sample with a valid result outside its limits is never certified as conforming.** For each nutrient, the first such result counts. If there's none, the first measurement that isn't ruled out counts, even if it's waiting and a later one is valid. So while the entries stand, a failure can't be rerun until it passes.
- A sample that's outside its limits isn't rerun. Its certificate says that it doesn't conform.
- The list says what to measure again, why, and at what dilution, which for a far negative reading is the same one. The reruns go between new controls, and are only for the nutrients that need them.
- Their day is offered as today, and may be any, even one before that of the vials that they measure again.
- A rerun follows corrections to its vial's weight and volume, and to its dilution if it's read at the same one, unless it's been given its own.
- A rerun isn't compared with the reading that it replaces. After one that was over the range, and so far above a limit, a low rerun can be certified as conforming, with no warning.

### Certificates

- **Proved: a certificate gives its own sample's facts.** Those are its code, product, customer, serving, limits and run, the names and recoveries of each result's two controls, and the days of its three results, each once, earliest first. It says "does not conform" just when one of its results is outside its limits, and "conforms" just when they're all within and some limit is set.
- **Proved: a certificate is signed only if the run gives exactly that certificate,** none of its days is after the day of signing, and it isn't already in force. One that meets those terms can be signed, unless the record holds it up. That the dialog does so for each one that it lists, and counts them rightly, is only tested.
- A certificate with a day after today, by the device's clock, stays a draft. The page says why, and signing all leaves it out.
- **Proved: a signed certificate is in force just while the run gives it** and no later one has replaced it. Just those in force are listed as issued. So a change to what it says makes it void, and changing that back restores it, unless it has been replaced.
- **Proved: a certificate that has been replaced is named by its replacement, and is never in force again.** Within its run, a new certificate replaces the latest signed for the same sample, whatever its code was, and the latest signed under exactly the same code. It names just those, lower number first.
- A sample that's removed and typed in again is a new sample, so only its code ties it to an earlier certificate. One that failed may be entered again in another run, or under another code, and its new certificate doesn't mention the old one.
- **Proved: a number is never used twice,** even after its run has been deleted. A signed certificate is never changed, and goes only with its run, so signing can't be undone.
- Numbers belong to one browser. They start from 1 in each, and again if its storage is cleared. If the runs can't be read, numbering goes on from a spare copy of the next number. That copy can fall behind if its own save fails, and a number could then be used again.

### The record of corrections

- A step is one edit, paste, saved form, addition, move, removal, Undo or Redo. Each step that changes the run goes through at once, and adds one correction. That has its number, date and time, the old and new values, the certificates that it made void and the failures that it cleared. It names vials as they were then, and keeps all the entries of a removed one.
- A change that carries over to a rerun is listed for both vials, and one to the run's date or a product is listed once.
- Routine work is left out unless it clears a failure, even if it makes a certificate void, as adding an unread control can. That work is filling a blank on the bench sheet, adding a product, and adding, changing, moving or removing a vial that had no readings before the step. Undo and Redo are judged in the same way, by what they change.
- So a first paste of whole rows isn't recorded. Nor is a new weight for a vial whose readings have all been blanked, or a value that's typed into a blanked cell, though the value that was blanked is.
- A step clears a failure if, for some nutrient, a sample code had a result outside its limits and no longer has one, or a vial was ruled out and is still there but no longer ruled out. Codes match exactly, including case.
- A reading that's waiting isn't a failure, however far outside its limits it is. It can be retyped without a reason, and doesn't stop an earlier valid result from being certified. A failed control can also be retyped without a reason, if no sample rests on it at the time.
- **Proved: no failure is cleared without a correction that says so.** The correction names each code and nutrient that the step cleared, and no others. So while codes are unique, the certificate under a code never turns from "does not conform" to another conclusion without one. The old amount or fault that it gives is only tested.
- **Proved: no certificate is signed until every such correction in its run has a reason,** even one that was undone, and is among those that the signing dialog hands over as shown. Nothing else in the record holds up signing. That the dialog draws them, and keeps to those that it opened with, is only tested.
- Any correction can be given one reason, which is dated and has a typed name. Neither may be blank.
- **Proved: the record only grows.** A correction keeps its place, and is never changed except to be given a reason where it had none. A reason is never changed or undone. The record goes only with its run, and a new run's is empty.
- The bench sheet turns down the corner of each cell that the record has a change to. The side panel lists a vial's corrections, including those to its day, place and known strengths, which have no cell.
- The CSV is oldest first, with the device's own times. A vial or a product that comes or goes is one row, with all its entries.

### Typing and removing

- Readings take six decimal places, weights four, volumes one and dilutions two. A number with more is refused, and not rounded, and the message says what its column takes. On the bench sheet, zeros at the end of the decimals don't count, the decimal mark is a point, and a dilution may have "×" or "x" before it.
- A product can be given as "Multigrain, Little Acorn", or by its name alone, whatever the case. If another product in the run has that name, it's refused, and the message asks for the customer. The cell shows only the name, and the side panel has the customer.
- In typing, a product's first letters will also do, if just one begins with them. Text that fits none, or several, is refused. An open cell lists the products that begin with what's been typed.
- Edits keep the ids and the sample codes in a run unique.
- However an entry is left, it's kept, or a notice names its cell and says that it wasn't. That stays until it's dismissed, and follows a reload too. Only Escape, before the entry has been refused, calls it off without a word. Typing in a cell that can't be edited, or blanking a product, also gets a notice. Notices appear under the tabs, and never over them.
- A click, a double click or a tap chooses just the cell that was under it, even if the rows then move. A block takes a drag with the mouse, or Shift.
- **Proved: a run is deleted only after a yes.** The same goes for removing a failed control, a vial whose result counts and is outside its limits, or a control that such a vial rests on. The vial goes from the very run that was looked at for failures. These proofs rely on Stet's experimental model of a page, and don't cover what the question said.
- That no other removal takes away a failed control or a result outside its limits is only tested. A vial that's ruled out, or a control from another day, can go without a question.

### Pasting

- A paste goes by position, and no row is moved to another vial. If it doesn't fit, or any cell is refused, nothing changes.
- A paste is refused if it gives a control one of the run's products together with a name or a reading, and the message says which vial. **That's the only sign of a sample's row.** A row with no product, or with one that the run doesn't have, is taken as the control's, and a control's row can be taken as a sample's.
- A paste is refused if it gives a rerun a number together with a code or a product that isn't its own. The message says which vial, whose rerun it is and what the paste called it. A rerun here is any vial after its sample's first.
- A rerun's own code and product are those that its sample would have after the paste, so one paste can correct a code in both rows. Case and spaces at either end don't matter, and the product's name will do without the customer. Any other text isn't its own, even a label such as "IC-105 R".
- A blank code or product says nothing. **So two reruns' numbers can still be pasted in the wrong order,** if the paste has neither, or if it has no codes and they're of one product.
- Every weight, volume and dilution stays as pasted. So a rerun that's pasted another number than its vial's has its own, even if that's the number that it had.
- After a paste or Delete, the line under the sheet counts the cells that really changed, including a rerun's that followed its vial. It also counts those that can't be edited and don't have what they were given. After any refusal it says that nothing was changed or pasted, and gives no count.

### Saving

- Runs are kept only in this browser, which has room for some 3,000 certified samples. About seven corrections of one cell take as much room as a sample, and an edit can take half a second when it's nearly full. Print what has to last.
- If the browser can't save, nothing can be signed, and a signature that couldn't be saved is taken back. Other entries stay on the page until a later save works, which each change and **Try again** attempt. Until then a warning stays at the foot of the window, and the browser asks before the page is left.
- If the saved runs can't be read, the page says so and shows the example. The next entry moves them aside, to "notebook.unread" in the browser's storage.
- If there's no room for that, as with some 2,000 certified samples, nothing can be saved or signed until the browser's storage is cleared. The page says to delete an old run, but has none to offer.
- Earlier versions of the page can't read what this one saves, so they can't shorten a reading or go round the record. Reload any tab that still has one, since an entry there would move the runs aside.
- **Proved: a saved reading keeps its value as it goes from four places to six.** That an older run keeps its results, certificates and record is only tested. An older certificate that rests on a far negative reading is void.
- Runs that were saved before vials had days open with every vial on the run's date. Their certificates stay in force, even one that was signed before that date, unless a later valid failure now counts. They're matched to their replacements by code alone. Runs from before the record start with an empty one, as the example does.

### Two tabs

- **Proved: an edit doesn't write over another tab's entries.** It's taken if the saved run is still the one that it was made on, and refused otherwise. That each screen and form gives the run as it was shown is only tested. A form can't be saved if another tab has changed what it edits since it was opened.
- If another tab saves while this one can't, the unsaved steps, reasons and new runs are done again on top of what it saved, and Undo's history ends. A run whose deletion wasn't saved comes back.
- **Proved: doing that work again loses nothing of the other tab's.** Its runs all stay, with their certificates and corrections. Their entries change only if an unsaved step was made on exactly those entries.
- If the other tab has changed the entries of the same run, deleted it, or given the same correction a reason, nothing is saved. The warning then says that this tab can't save any more, and to copy the entries out and reload.
- **The storage has no lock.** If two tabs save within some 10 ms, or while one is busy, one save can be lost. A step is then lost together with its correction, and a lost reason is asked for again. If both were signing, both say "Issued" for one number, and only one certificate is kept.

## The code

It's in site/src, where a file's tests and styles have its name.

| Job | Files |
|-|-|
| The rules, with no page in them | quantities, limits, figure, nutrients, run, measurement, controls, results, certificate, register, reruns, failures, changes, record |
| Changing a run | editing, notebook, unsaved, example |
| The page's state | lab, which changes the notebook only through saving, and navigation |
| What the bench sheet holds | columns, rows, typed, product_names |
| What's done on the bench sheet | sheet_grid, sheet_input, sheet_line, pasting, entries, pointing |
| Getting a run ready to show | status, lanes, summary, rerun_rows, papers, wording, record_csv, spreadsheet |
| The views | app, and the files that it imports |

The tests share the runs in helpers.tests and the steps in steps.tests. Full storage is tested in unsaved.tests, certificate numbers in numbering.tests, earlier versions' runs in old_saves.tests, and the example above in readme.tests. summary.tests compares the CSV, the standings and the rerun list with a plain model, on generated runs.

The page uses Stet's look, data table and grid, sortable list, undo history, combobox, tabs, menus, dialogs, toasts, tooltips, shortcuts and icons. The bench sheet hears presses, keys and pastes before the grid does, and gives its own count of a paste, since the grid doesn't know what was kept. The page leaves these parts:

- The certificate has no **data table**, since its three rows are part of a printed document, and mustn't sort or turn into cards.
- The **diff view** compares texts, where a correction is a list of named values.
- **Panes** aren't needed, since the page scrolls as a whole, and the side panel drops under the sheet in a narrow window.
- Nor is **zoomable**, since the chart only has to scroll sideways, with its labels at one size.
