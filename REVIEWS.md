# Reviews

## January 9, 2027, of c957fad

I drove the built page in Chromium, with its clock on March 1, 2027. The door, B-1 and C-2 below are
those of TICKET.md's cases, which site/src/golden/settled_backup.json restores.

**Tried, with nothing wrong found:** 250 generated bills with ties, visit numbers, month ends, leap
days and tax, whose cover, totals, letters' amounts and place on Replace matched a separate model;
the page tests for marks and settlements, in Chromium; double clicks; odd amounts, years and names,
and amounts in German; CSV cells that look like formulas; backups that were cut short, doubled,
nested or had a bad mark; a killed browser; and erasing the records under each screen of another
tab. With 600 machines and 4,200 bills no step took over 3 s, and storage filled at about 10,300
waiting bills.

### Bugs

1. **A correction that changes no cover marks decisions Outdated.**
   - *Input:* edit the door, and correct its **materials** guarantee from 2 years to 3. B-1 and C-2
     charge only for labor and call-outs.
   - *Right:* neither is marked. README.md says that a decision is Outdated if a correction "would
     give it other cover", and each charge keeps its guarantor, its term and its last day.
   - *Seen:* both are marked Outdated. C-2 says that its cover has changed and to reopen it, and its
     letters say that they "may be wrong", though reopening gives the same advice. Following that
     warning loses records: C-2's two settlements have to be removed first, and their day,
     January 10, is then refused as before the new decision.
   - Changing the labor guarantee from 2 years to 24 months marks both too. So, on another door, did
     changing only the unit of a guarantee of 0.
2. **A half-made decision passes to a different bill when another tab restores a backup.**
   - *Input:* the records have one door with no guarantee, and Bolt's A-1: Motor labor $100, call-out
     $40. In one tab choose Split, dispute $50 and type the reason "Bolt overcharged on A-1", without
     saving. In a second tab, restore a backup whose one machine is another such door, and whose one
     bill is Zed's Z-9, with the same charges.
   - *Right:* Z-9 starts from its own advice, *Pay $140.00*, with no reason, as it does in the tab
     that restored. What was typed was about another firm's bill.
   - *Seen:* the first tab shows Z-9 with Bolt's reason and *Pay $90.00 and dispute $50.00*, and no
     warning. One click makes a letter to Zed that says "Bolt overcharged on A-1". If Z-9's charges
     are for another part, just the reason passes to it.

### For the owner to decide

I saw each of these. They follow the rules as written, or come with a warning, but could hurt.

- **A full storage can split the records between two tabs.** If one tab's save is refused and
  another tab then saves, the first goes on failing to save even once there's room. It still blames
  the storage and says to download a backup, but that backup lacks the other tab's work.
- **A tab from before this version drops the marks, with no warning.** One tick on a letter there
  left two Front doors in service at Elm Street.
- **A bill can be paid twice under other spellings.** Bolt's B-1, entered again as "B 1" from "Bolt
  Ltd" with its report day off by one, gets *Pay it* and no warning.
- **A firm can be held to a part that another took out.** Bolt and Cole each replace the Motor on one
  day, as visit 1, and only Bolt guarantees it. Bolt is asked for the next repair, whoever was last.
- **A late bill for the old door can land on the new one.** With the new door installed on
  February 10 and the old one out on February 15, a February 12 fault that's entered from Queue is
  put to Dane. Edit can't move it to the old door, so it has to be deleted and entered again.
- **A mark can't be undone while a new machine has the name,** as README.md's first question says.
  Renaming the old door, as the page advises, also changes the subject of its existing letters.
- **The biller may never be told of money that's held back.** Cole's letter asks Cole for $10, and
  says that Apex is asked for $140. If the $10 is settled before it's sent, it's no longer a letter
  to send, though the $140 is still open. A notice would have stayed on the list.
- **Unticking a letter forgets the day that it was sent,** with no question. Ticking it again records
  today, which restarts its age and its wait for a reminder.
- **An entry such as "$50" or "90 days" is wiped** by a click on *Add a part* or on a part's name. A
  notice at the foot of the page quotes it, but the bill then saves without that charge or guarantee.
- **A backup can be refused in another time zone.** With a mark made in New York just after midnight,
  it "has a date in the future" in Los Angeles.
- **A printed letter is headed "Already Under Warranty",** with the page's logo, above the bank's name.
