# Reviews

## 2027-01-09, of 0234bf5

I read the rules, their claims and the screens, and used the built page in Chromium with real keys and the real clipboard. I tried:

- readings on each side of a limit, a tolerance and the measurable range, in the sixth place
- odd numbers, line ends and product names, pastes that don't fit or that cover controls and reruns, and copying the whole sheet back onto itself
- forms and the sheet in other languages, far dates, the print layout and both CSVs
- Undo and changing runs with a cell open, removals, and two tabs that edit, sign and delete
- a full storage, a save that's cut short, and the three old saves
- 200 samples with 200 reruns, in 642 vials, where no step took a second

No proved rule failed. Each case below starts from the example run, unless it says otherwise.

### Bugs

**1. A paste can leave a rerun with another number than the one pasted, and a failing sample is then certified as conforming.**

- *Input:* Add the four reruns. Paste these nine lines down the dilution from vial 9: `4.5`, blank, `2`, `5`, blank, blank, `5`, `5`, `5`. That gives IC-106 ×4.5 in vial 9, and its rerun ×5 in vial 17. Paste the calcium 10.1, 12.9, 12.4, 19, 14.6 and 9.9 from vial 14 down, and sign all eight.
- *Right answer:* Vial 17 has ×5, as pasted. README.md says that a rerun follows its vial "unless it's been given its own". IC-106's calcium is then 19 × 0.05 × 5 ÷ 0.5008 × 15 = 142 mg, above its maximum of 135, so it doesn't conform. Refusing the paste, or saying that vial 17 was overridden, would also do.
- *What it did:* Vial 17 got ×4.5. The sheet said "Changed 1 cell", and the record listed only vial 9. The calcium was 128 mg, and No. 0006 was issued as conforming. The very same paste, made a second time, set vial 17 to ×5, gave 142 mg and made No. 0006 void.
- A pasted volume is lost in the same way. So is a dilution whose rerun gets a new weight in the same paste.

**2. A tab whose save has failed never saves again, once another tab has saved.**

- *Input:* Start two new runs, Old and Today. Have Today open in one tab and Old in another. Fill the browser's storage, and enter a reading in Today, which can't be saved. Delete Old in the other tab, free the rest of the storage too, and close that tab. Go on entering in Today, dismiss the notice, and paste a row.
- *Right answer:* There's room now, so the entries are saved, or else the page says that this tab can't save any more. README.md says that they "stay on the page, with a notice, until a later save works", and deleting an old run is the page's own advice.
- *What it did:* It took every entry and saved none. The notice didn't come back for the row that was pasted after it was dismissed. On a reload the browser asked before leaving, and every entry since the first failure was gone. The sheet's cells would have had to be copied out by hand first.

### For the owner to decide

README.md allows each of these, and I saw each happen.

1. **Should a failed control need a reason even when no sample rests on it?** Remove IC-104, IC-105 and IC-106, which asks nothing. Retype QC-3's calcium from 8.62 to 9.62, and add IC-104 back in its place with the same entries. It conforms, and can be signed with no reason given. The dialog says only "4 other corrections cleared no failure."
2. **Should a reading that's outside its limits count before its last control is read?**
   - In a new run, give a rice cereal 0.5 g, 50 mL, ×5 and a sodium of 3, which is 22.5 mg against a maximum of 15. Retype it as 1, and then enter the control after it. It conforms, with no reason asked for.
   - Add the reruns, and enter 10.1 and 20 as the calcium of vials 14 and 15. Retype QC-3's calcium as 9.62, give the reason, and sign all. IC-104 is issued as conforming, while its rerun waits at 199 mg against a maximum of 160. Entering the last control makes it void.
3. **Should a vial count as unread after its readings have been blanked?** Blank IC-101's three readings, change its weight from 0.5012 to 0.6, and paste the readings back. Its iron goes from 5.84 to 4.88 mg, and the record has neither weight.
4. **Should removing a control from another day need a yes?** Give QC-5 another day, and remove it. Nothing is asked, though the record says that it cleared a failure, and wants a reason. README.md said that no such removal could, and I've corrected that.
5. **Is it all right that signing has no lock?** With two tabs made to sign different samples in the same millisecond, both said "Issued 1 certificate" and only one was kept, in five tries of five. A person could hardly do that by hand.
