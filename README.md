# Baby Food Test Certificate

A laboratory sign-off form for iron, calcium and sodium in infant cereals. It carries each reading through its dilution to an amount per prepared serving, traces each failed control to the samples around it, and compares what's left with the customer's limits. Complete samples get certificates, and the rest go on a rerun list.

It runs in the browser, with no server. It's written in Stet, whose pages are experimental, and has been tried only in Chromium.

    stet run --watch    # serves it at http://127.0.0.1:8080
    stet test           # runs the tests, many of them in Chromium
    stet prove          # proves the claims

## Using it

It opens on a made-up run, whose limits aren't anyone's real ones. **New run** lays out a blank one.

1. **Limits** has each product's customer, serving and limits, and each nutrient's measurable range and control tolerance.
2. On the **Bench sheet**, type or paste the weights, volumes, dilutions and readings, in the order that the vials were read. The chart shows what each failed control takes with it. The side panel has the working and the day for any vial, and a control's known strengths.
3. **Results** has each amount against its limits, and a CSV download. Every sample has all three nutrients there, even one that no vial is for, which needs a rerun.
4. **Reruns** says what to measure again, why, and at what dilution. One button adds those vials to the run, between new controls, and asks for their day, which it offers as today.
5. **Corrections** is the run's record of what was changed, and takes the reasons. It prints, and downloads as CSV.
6. **Certificates** are signed and printed there.

An amount in mg is the reading in mg/L × the volume in litres × the dilution ÷ the weight in g × the dry cereal in a serving, in g.

## What the owner has settled

- **Each nutrient is judged by itself.** A control that fails for one doesn't fail for the others.
- **The liquid in a prepared serving doesn't count,** and the certificate says so.
- **A sample that's outside its limits gets a certificate,** which says that it doesn't conform. It isn't rerun.
- **A value that's exactly on a limit is within it,** for samples and for controls. No allowance is made for measurement uncertainty.
- **Runs are separate.** A sample that failed may be entered again, in another run or as a new sample under another code, and its new certificate doesn't mention the old one.
- **Numbers belong to one browser.** They start from 1 in each, and again if its storage is cleared. Signing doesn't wait for a lock.
- **A correction goes through at once, and leaves a record.** If it clears a failure, nothing in its run is signed until it has a reason.
- **A rerun isn't compared with the reading that it replaces.** After one that was over the range, and so far above a limit, a low rerun can be certified as conforming, with no warning.
- **A rerun may have any day,** even one before that of the vial that it measures again.
- **A large save that can't be read has no way out on the page.** If there's no room to move it aside, as with some 2,000 certified samples, it stays, and nothing can be saved or signed until the browser's storage is cleared.
- **Only a valid result outside its limits, or a vial that's ruled out, needs a reason to clear.** A reading that's waiting doesn't, and nor does a failed control that no sample rests on. A control from another day is removed without a question.

## The record of corrections

- A step is one edit, paste, saved form, addition, move, removal, Undo or Redo. Each step that changes the run adds one correction, with its number, its date and time, the old and new values, the certificates that it made void and the failures that it cleared. It names vials as they were then, and keeps all the entries of a removed one.
- These are left out, unless the step clears a failure: filling a blank on the bench sheet, adding a product, and adding, changing, moving or removing a vial that's still unread.
- A step clears a failure if, for some nutrient, a sample code had a result outside its limits and no longer has one, or a vial was ruled out and is still there but no longer ruled out.
- A vial is unread if it had no readings before the step, so a first paste of whole rows is left out. That goes for a vial whose readings have all been blanked too, so a change to its weight isn't then recorded. Undo and Redo are judged as any other step is, by what they change.
- Work that's left out stays out even if it makes a certificate void, as adding an unread control can. So does a value that's typed into a cell that was made blank, though the old value is recorded.
- A change that carries over to a rerun is listed for both vials. A change to the run's date or a product is listed once. Codes match exactly, including case.
- The bench sheet turns down the corner of each cell that the record has a change to. A vial's day, place and known strengths have no cell, and are listed in the side panel with its other corrections.
- The CSV is oldest first, with the device's own times. A vial or a product that comes or goes is one row, with all its entries.
- Any correction can be given one reason, with a typed name. Neither may be blank. It's dated, and can't be changed or undone.
- No certificate is signed until every correction in its run that cleared a failure, even one that was undone, has a reason and has been shown to the signer.
- The record only grows, and goes only with its run. New runs, the example and runs that were saved before there was a record start with an empty one.

## The rules, and what's proved

These are proved for every run that the page can hold. A result is *valid* if it could be reported, and *ruled out* if it calls for a rerun. Otherwise it's *waiting* for an entry of its own or a control's.

- **A result is certified only when the controls before and after it both passed, on its own day.** Those are the nearest on each side, and one that's missing or unread hasn't passed. A control passes when it reads within its tolerance and within the measurable range. A measurable reading with its weight, volume and dilution is always valid if both controls passed on its day. A result that's waiting or ruled out really has the gap or the fault that's given for it.
- **A reading too low to measure is reported as less than a limit, and never as zero.** That goes for zero and negative readings too, down to minus the lowest measurable one. The limit is the lowest measurable reading, carried through the sample's own dilution and weight, and rounded up by at most 1%. Its verdict is one that every smaller amount would get. It's valid on the same terms as a measurable reading, unless one of the customer's limits lies under it, and then it's rerun. A reading over the range is never reported.
- **No certificate in force rests on a reading that's further below zero than the lowest measurable one is above it.** That goes for certificates that an earlier page signed, which are void. Such a reading is ruled out on the same terms as one over the range, and no other is ruled out for that reason. That it's rerun at the same dilution is only tested.
- **Rounding never turns a failure into a pass,** or a pass into a failure. Verdicts come from exact fractions, and the rounded amount is on the same side of each limit as the exact one, and within 0.5% of it. The text of a figure or a limit leaves out nothing but zeros at its end, and a less-than has its "<". So 30.00004 against a maximum of 30 isn't written as 30.0000. A control's recovery isn't rounded across its tolerance either.
- **Results and controls are judged by all six places of a reading.** The shorter one for the bench sheet is the nearest number with four, and a half goes away from zero.
- **A failed control rules out just the samples that have no other control between it and them,** for the nutrient that it failed. A control from another day rules them out for all three, whether or not it has been read. Either way it's given as the reason.
- **A sample with a valid result outside its limits is never certified as conforming.** For each nutrient, the first such result counts. If there's none, the first measurement that isn't ruled out counts, even if it's waiting and a later one is valid. So while the entries stand, a failure can't be rerun until it passes.
- **Each sample has either a certificate or something outstanding for the rerun list,** and never both. What's outstanding is just the nutrients that can't be reported. Each that's ruled out, or that no vial is for, is planned a vial, and no other is. So none is stuck: the rest only wait for an entry.
- **A certificate gives its own sample's facts:** its code, product, customer, serving, limits and run, the names and recoveries of each result's two controls, and under "Measured on" the days of its three results, each once, earliest first. It says "does not conform" just when one of its results is outside its limits, and "conforms" just when they're all within and some limit is set.
- **No failure is cleared without a correction that says so.** A failure here is a valid result outside its limits, or a vial that's ruled out. The correction names each code and nutrient that the step cleared, and no others. So while codes are unique, the certificate under a code never turns from "does not conform" to another conclusion without one. The old amount or fault that it gives, and its list of changes, are only tested.
- **No certificate is signed until every such correction in its run has a reason,** and is among those that the signing dialog hands over as shown. Nothing else in the record holds up signing. That the dialog draws them, and keeps to those that it opened with, is only tested.
- **The record only grows.** A correction keeps its place, and is never changed except to be given a reason where it had none. A reason is never changed. The record goes only with its run, and a new run's is empty.
- **A certificate is signed only if the run gives exactly that certificate,** none of its days is after the day of signing, and it isn't already in force. One that meets those terms can be signed, unless the record holds it up. This is proved of signing a single certificate. That the dialog does so for each one that it lists, and counts them rightly, is only tested.
- **A signed certificate is in force just while the run gives it** and no later one has replaced it. Just those in force are listed as issued.
- **A certificate that has been replaced is named by its replacement, and is never in force again.** Within its run, a new certificate replaces the latest signed for the same sample, whatever its code was, and the latest signed under exactly the same code. It names just those, lower number first.
- **A certificate's number is never used twice,** even after its run has been deleted. A signed certificate is never changed, and goes only with its run.
- **An edit doesn't write over another tab's entries.** It's taken if the saved run is still the one that it was made on, and refused otherwise. That each screen and form gives the run as it was shown is only tested.
- **Nor does unsaved work that's done again after another tab's save.** The other tab's runs all stay, with their certificates and corrections. Their entries change only if an unsaved step was made on exactly those entries. That the work is saved whenever it fits, and that a warning shows until then, is only tested.
- **A run is deleted only after a yes.** The same goes for removing a failed control, a vial whose result counts and is outside its limits, or a control that such a vial rests on. That no other removal takes away a failed control or a result outside its limits is only tested. A vial that's ruled out, or a control from another day, can go without a question.

### Where the proofs stop

- **At the screen.** They reach the figures, their text and the verdicts. That a screen, a printout or the CSV puts each in its place is only tested.
- **At the browser's storage.** The rules on edits, numbers, signed certificates and the record are proved for each change that the page makes, starting from a first visit, but not that the change gets saved. Saving and reading back are only tested. So are taking back a signature that couldn't be saved, and numbering on when the runs can't be read. That goes by a spare copy of the next certificate number, which can fall behind if its own save fails, and a number could then be used again.
- **At older saves.** It's proved that a saved reading keeps its value as it goes from four places to six. That an older run keeps its results, certificates and record is only tested.
- **At two tabs that save together.** The storage has no lock, so if two tabs save within some 10 ms, or while one is busy, one save can be lost. A step is then lost together with its correction, and a lost reason is asked for again. If both were signing, both say "Issued" for one number, and only one certificate is kept.
- **At what's entered.** They take the run as it stands. So a correction can make a failure go away, though it leaves a record, and a vial's day is whatever was entered for it.
- **At what counts as a failure.** A reading that's waiting isn't one, however far outside its limits it is. It can be retyped without a reason, and doesn't stop an earlier valid result from being certified. A failed control can also be retyped without a reason, if no sample rests on it at the time.
- **At the question.** It's proved that a yes came first, and that a vial goes from the very run that was looked at for failures, but not what the question said. Those two proofs rely on Stet's experimental model of a page.

These are only tested too:

- the wording of verdicts, limits and reasons, and how many digits a figure gets
- reading what's typed or pasted, such as a number with six places or a product's name, and the edits to a run, including that they keep ids and sample codes unique, and that a correction reaches its reruns
- laying a paste over the sheet, which numbers its reruns end up with, and refusing a sample's row on a control or on another's rerun
- that a refused paste changes nothing, and what the line under the sheet says of a paste
- which day each vial gets, as it's added, moved or corrected
- the signer's name and date, and a reason's, on their way from the dialog and the device's clock
- which steps that clear nothing get a correction, and each correction's time, kind and void certificates
- grouping the rerun list into rows, choosing each remedy, and putting the planned vials between new controls
- which cell a click or a tap chooses, and that an entry is kept or reported
- the chart, Undo, and working in two tabs

summary.tests compares the CSV, the standings and the rerun list with a plain model, on generated runs. The ranges of the numbers, and that a reason and its name aren't blank, are checked at run time, as they're entered or read from storage.

## Other things that you'll notice

- A figure has three significant digits, or is a whole number from 100 up. It gets more digits when its verdict needs them.
- An entry with too many decimal places is refused, and not rounded. Readings take six, weights four, volumes one and dilutions two. On the bench sheet, zeros at the end of the decimals don't count, and the decimal mark is a point.
- The bench sheet shows a reading rounded to four places, with halves away from zero. Results and verdicts come from the whole reading, and so do the working, the record, and a cell that's opened or copied. So a change in the sixth place is a correction, though the cell may look the same.
- A refused number gets a message that says what its column takes. One refused cell refuses its whole paste.
- However an entry is left, it's kept, or a notice says that it wasn't and names its cell. That stays until it's dismissed, and follows a reload too. Only Escape, before the entry has been refused, calls it off without a word. Typing in a cell that can't be edited, or blanking a product, also gets a notice.
- A paste is refused if it gives a control one of the run's products together with a name or a reading, and the message says which vial. That's the only sign of a sample's row that the page goes by. A row with no product, or with one that the run doesn't have, is taken as the control's, and a control's row can be taken as a sample's.
- A paste is refused if it gives a rerun a weight, volume, dilution or reading together with a code or a product that isn't its own. The message says which vial, whose rerun it is and what the paste called it, and no row is moved to another vial. Its own are those that its sample would have after the paste, so one paste can correct a code in both of its rows. Case and spaces at either end don't matter, and the product's name will do without the customer. Any other text isn't its own, even a label such as "IC-105 R".
- That check has only the code and the product to go by, and a blank one says nothing. **A paste that has neither goes by position,** so two reruns' numbers can still be pasted in the wrong order. So can those of two reruns of one product, if the paste has no codes. It covers the vials that the sheet marks as reruns, which are those after their sample's first.
- After a paste or Delete, the line under the sheet counts the cells that really changed, including a rerun's that followed its vial, and those that can't be edited and don't have what they were given. After one that's refused, for whatever reason, it says that nothing was changed or pasted, and gives no count.
- A dilution may have "×" or "x" before it. A product can be pasted as "Multigrain, Little Acorn", or by its name alone if no other in the run has that name, whatever its case. If another has, the paste is refused, and the message asks for the customer.
- A typed product gives what its paste would. Its first letters will also do, if just one product begins with them. Text that fits none, or several, is refused. An open cell lists the products that begin with what's been typed.
- A click, a double click or a tap chooses just the cell that was under it, even if the rows then move. A block takes a drag with the mouse, or Shift.
- Notices appear under the tabs, and never over them.
- Every vial has a day. It's the run's date, unless the vial has been given its own, as reruns are. It then keeps that day when the run's date is corrected, even if the two were the same. An added sample or control takes the day of the vial before it, and a moved vial keeps its day. The bench sheet marks each vial at which the day changes.
- Correcting a vial's day also corrects the vials straight after it that had the same day, as one step for Undo.
- A rerun is only for the nutrients that need it. It follows corrections to the weight and volume of the vial that it measures again, and to its dilution if it's read at the same one, unless it's been given its own. A paste leaves every weight, volume and dilution as pasted, so a rerun that it gives another number than its vial's has its own, even if that's the number that it had.
- A change to anything that a signed certificate says makes it void. Undoing the change puts it back in force, unless a new one has replaced it. Signing can't be undone.
- A sample that's removed and typed in again is a new sample, so only its code ties it to an earlier certificate.
- A certificate with a day after today, by the device's clock, stays a draft. The page says why, and signing all leaves it out.
- Runs that were saved before vials had days open with every vial on the run's date. Their certificates stay in force, even one that was signed before that date, unless a later valid failure now counts. Those certificates are matched to their replacements by code alone.
- Earlier versions of the page can't read what this one saves, so they can't shorten a reading, or edit or sign a run behind its record's back. Reload any tab that still has one. It says that the runs couldn't be read and shows the example, and an entry there would move all the runs aside, to "notebook.unread" in the browser's storage.
- A form can't be saved if another tab has changed what it edits since it was opened.
- If the browser can't save, as when its storage is full, nothing can be signed. Other entries stay on the page until a later save works, which each change and **Try again** attempt. Until then a warning stays at the foot of the window, and the browser asks before the page is left.
- If another tab saves meanwhile, the unsaved steps, reasons and new runs are done again on top of what it saved, and Undo's history ends. A run whose deletion wasn't saved comes back. If the other tab has changed the entries of the same run, deleted it, or given the same correction a reason, nothing is saved. The warning then says that this tab can't save any more, and to copy the entries out and reload.
- The page trusts what it's told. A signature is a typed name, a correction doesn't say who made it, its time is the device's, and anyone who can edit the browser's storage can edit the record. So it isn't a regulated laboratory's system of record.
- Runs are kept only in this browser, which has room for some 3,000 certified samples. About seven corrections of one cell take as much room as a sample. Print what has to last.

## The code

It's in site/src, where each file's tests and styles have its name.

| | |
|-|-|
| The rules, with no page in them | quantities, limits, figure, nutrients, run, measurement, controls, results, certificate, register, reruns, failures, changes, record |
| Changing and saving a run | typed, pasting, editing, notebook, unsaved, example, and lab, which has the state |
| Getting it ready to show | rows, status, lanes, summary, rerun_rows, papers, wording, record_csv |
| Following the pointer and what's typed | pointing, entries |
| The views | app, and the files that it imports |

The page uses Stet's look, data table and grid, sortable list, undo history, combobox, tabs, menus, dialogs, toasts, tooltips, shortcuts and icons. The bench sheet hears presses, keys and pastes before the grid does, for what the grid doesn't report. It gives its own count of a paste, since the grid doesn't know what was kept. The page leaves these parts:

- **The data table, on the certificate,** which is three fixed rows of a printed document, and mustn't sort or turn into cards.
- **The diff view,** which compares texts, where a correction is a list of named values.
- **Panes,** since the page scrolls as a whole, and the side panel drops under the sheet in a narrow window.
- **Zoomable,** since the chart only has to scroll sideways, with its labels at one size.
