# Reviews

## 2027-01-09, of 0234bf5

I read the rules, their claims and the screens, and used the built page in Chromium with real keys and the real clipboard. I tried:

- readings on each side of a limit, a tolerance and the measurable range, in the sixth place
- odd numbers, line ends and product names, pastes that don't fit or that cover controls and reruns, and copying the whole sheet back onto itself
- forms and the sheet in other languages, far dates, the print layout and both CSVs
- Undo and changing runs with a cell open, removals, and two tabs that edit, sign and delete
- a full storage, a save that's cut short, and the three old saves
- 200 samples with 200 reruns, in 642 vials, where no step took a second

No proved rule failed. Each case below starts from the example run, unless it says otherwise.

### Bugs

**1. A paste can leave a rerun with another number than the one pasted, and a failing sample is then certified as conforming.**

- *Input:* Add the four reruns. Paste these nine lines down the dilution from vial 9: `4.5`, blank, `2`, `5`, blank, blank, `5`, `5`, `5`. That gives IC-106 ×4.5 in vial 9, and its rerun ×5 in vial 17. Paste the calcium 10.1, 12.9, 12.4, 19, 14.6 and 9.9 from vial 14 down, and sign all eight.
- *Right answer:* Vial 17 has ×5, as pasted. README.md says that a rerun follows its vial "unless it's been given its own". IC-106's calcium is then 19 × 0.05 × 5 ÷ 0.5008 × 15 = 142 mg, above its maximum of 135, so it doesn't conform. Refusing the paste, or saying that vial 17 was overridden, would also do.
- *What it did:* Vial 17 got ×4.5. The sheet said "Changed 1 cell", and the record listed only vial 9. The calcium was 128 mg, and No. 0006 was issued as conforming. The very same paste, made a second time, set vial 17 to ×5, gave 142 mg and made No. 0006 void.
- A pasted volume is lost in the same way. So is a dilution whose rerun gets a new weight in the same paste.

**2. A tab whose save has failed never saves again, once another tab has saved.**

- *Input:* Start two new runs, Old and Today. Have Today open in one tab and Old in another. Fill the browser's storage, and enter a reading in Today, which can't be saved. Delete Old in the other tab, free the rest of the storage too, and close that tab. Go on entering in Today, dismiss the notice, and paste a row.
- *Right answer:* There's room now, so the entries are saved, or else the page says that this tab can't save any more. README.md says that they "stay on the page, with a notice, until a later save works", and deleting an old run is the page's own advice.
- *What it did:* It took every entry and saved none. The notice didn't come back for the row that was pasted after it was dismissed. On a reload the browser asked before leaving, and every entry since the first failure was gone. The sheet's cells would have had to be copied out by hand first.

### For the owner to decide

README.md allows each of these, and I saw each happen.

1. **Should a failed control need a reason even when no sample rests on it?** Remove IC-104, IC-105 and IC-106, which asks nothing. Retype QC-3's calcium from 8.62 to 9.62, and add IC-104 back in its place with the same entries. It conforms, and can be signed with no reason given. The dialog says only "4 other corrections cleared no failure."
2. **Should a reading that's outside its limits count before its last control is read?**
   - In a new run, give a rice cereal 0.5 g, 50 mL, ×5 and a sodium of 3, which is 22.5 mg against a maximum of 15. Retype it as 1, and then enter the control after it. It conforms, with no reason asked for.
   - Add the reruns, and enter 10.1 and 20 as the calcium of vials 14 and 15. Retype QC-3's calcium as 9.62, give the reason, and sign all. IC-104 is issued as conforming, while its rerun waits at 199 mg against a maximum of 160. Entering the last control makes it void.
3. **Should a vial count as unread after its readings have been blanked?** Blank IC-101's three readings, change its weight from 0.5012 to 0.6, and paste the readings back. Its iron goes from 5.84 to 4.88 mg, and the record has neither weight.
4. **Should removing a control from another day need a yes?** Give QC-5 another day, and remove it. Nothing is asked, though the record says that it cleared a failure, and wants a reason. README.md said that no such removal could, and I've corrected that.
5. **Is it all right that signing has no lock?** With two tabs made to sign different samples in the same millisecond, both said "Issued 1 certificate" and only one was kept, in five tries of five. A person could hardly do that by hand.

## 2027-01-09, a second look, of dca867e

The code is the same as above, so those bugs and questions still stand. I looked elsewhere, in Chromium with real keys and a real mouse button. I tried:

- clicks and taps on long sheets, typing in the product column, leaving a refused entry, and dragging a failed control
- 640 random steps, comparing every fourth with a model of my own for the standings, and with a freshly opened tab
- killing the browser just after signing, far time zones, and huge figures and odd text through a reload
- printing 200 reruns and 199 certificates, and scrolling through a long record
- 2,800 signed certificates in 14 runs, where an edit took half a second, and such a save cut short

No proved rule failed. Each case below starts from the example run, unless it says otherwise.

### Bugs

**1. On a long bench sheet, a click lands on another vial, which then gets the entry.**

- *Input:* In a window of 1280 by 800, start a run of 40 samples, with 3 between controls. Give each sample 0.5 g, 50 mL, ×5 and the readings 0.78, 13 and 0.4, and each control 1, 10 and 5. Reload. Click S-1's sodium, in vial 2, without moving the mouse, type 3, press Enter, and sign all.
- *Right answer:* S-1 has the 3, which is 22.5 mg against a maximum of 15, so it doesn't conform. S-2 conforms.
- *What it did:* The sheet jumped as the button went down, and the click became a selection of vials 2 and 3. The 3 went to S-2. S-1 was issued as conforming, and S-2 as not conforming.
- Further down, it's further out. With the page scrolled down to the sheet, a click on vial 10 selected vials 10 to 19. One pasted number then overwrote ten readings, two of them controls', and Delete blanked all ten. Remove took S-14, and not the S-7 that was clicked, without a question.
- It's the first click each time that the sheet hasn't the focus, as after a reload, another screen or the Undo button. It happened with as few as 24 samples in a window 650 high, 30 in one of 800, and 36 in one of 950, but not in the example. On a touch screen, the sheet jumped and the tapped cell didn't open.

**2. Typing a product's exact name can give the sample another product, and another customer's limits.**

- *Input:* Add Corn porridge for Little Acorn, with a serving of 20 g and a maximum of 3 mg for sodium. Choose IC-101's product cell, type `Corn porridge` at an ordinary speed, press Enter, and sign all.
- *Right answer:* IC-101 is Corn porridge, as it is when that name is pasted. The sheet says "Choose a cell and type". Its sodium is 4.11 mg, so it doesn't conform.
- *What it did:* IC-101 became Oat & banana, with no message. No. 0001 was issued to Meadowlark Foods as conforming.
- `Mixed fruit` gave Multigrain in the same way. With a Multigrain for each customer, `Multigrain, Meadowlark Foods` gave Little Acorn's, and the cell looks the same for both. Pressing Enter before typing `Corn porridge` gave the right product.

**3. A refused entry is dropped without a word, if it's left by clicking on another screen.**

- *Input:* Choose QC-2's calcium, type `7,5` with a comma, and click Certificates. Sign all.
- *Right answer:* The page says that the entry was refused. README.md says that "a refused number gets a message", and an entry that's left without Enter is otherwise kept. A click on another cell does say "“7,5” wasn't kept."
- *What it did:* Nothing was said, there or back on the sheet, and QC-2 kept its 9.64. IC-101 to IC-103 were issued on a control that she had just tried to enter as failed.

**4. "Use these for every control in the run" saves over another tab's change.** This one is small, since the record shows it.

- *Input:* Open QC-1's known strengths, and tick that box. In another tab, change QC-2's known calcium to 12. Save the first form.
- *Right answer:* It's refused. README.md says that a form can't be saved "if another tab has changed what it edits since it was opened".
- *What it did:* It saved, and put QC-2 back to 10.

### For the owner to decide

I saw each of these happen, and README.md rules out none of them.

1. **Should a rerun be allowed to contradict a reading that was over range?** A sodium of 25 for IC-101, between passed controls, means more than 149 mg against a maximum of 15. A rerun that reads 0.3 at ×10 gives 4.49 mg and a certificate that conforms, with no warning.
2. **Should reruns be allowed a day before the vials that they measure again?** Given January 1, IC-104 was issued as measured on "January 1, 2027 and January 8, 2027".
3. **Should a paste be refused if its rows don't match the sheet's controls?** Whole rows for QC-2 and IC-103, pasted in that order from vial 4, leave a sample called QC-2 and a control called IC-103, each with the other's readings. The sheet says only "Changed 12 cells. 4 cells can't be edited."
4. **Should the results CSV have a row for a nutrient that no vial is for?** Add the reruns, and remove IC-104's first vial. The CSV has only its calcium, which is waiting, and nothing says that its iron and sodium need a rerun.
5. **Should there be a way out of a large save that can't be read?** With 1,000 certified samples, the next entry moves it aside. With 2,000 it stays, so nothing can be saved or signed. The page says to delete an old run, but offers none to delete.
