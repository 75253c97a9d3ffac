# Reviews

## January 9, 2027, of c957fad

I drove the built page in Chromium, with its clock on March 1, 2027. The door, B-1 and C-2 below are
those of TICKET.md's cases, which site/src/golden/settled_backup.json restores.

**Tried, with nothing wrong found:** 250 generated bills with ties, visit numbers, month ends, leap
days and tax, whose cover, totals, letters' amounts and place on Replace matched a separate model;
the page tests for marks and settlements, in Chromium; double clicks; odd amounts, years and names,
and amounts in German; CSV cells that look like formulas; backups that were cut short, doubled,
nested or had a bad mark; a killed browser; and erasing the records under each screen of another
tab. With 600 machines and 4,200 bills no step took over 3 s, and storage filled at about 10,300
waiting bills.

### Bugs

1. **A correction that changes no cover marks decisions Outdated.**
   - *Input:* edit the door, and correct its **materials** guarantee from 2 years to 3. B-1 and C-2
     charge only for labor and call-outs.
   - *Right:* neither is marked. README.md says that a decision is Outdated if a correction "would
     give it other cover", and each charge keeps its guarantor, its term and its last day.
   - *Seen:* both are marked Outdated. C-2 says that its cover has changed and to reopen it, and its
     letters say that they "may be wrong", though reopening gives the same advice. Following that
     warning loses records: C-2's two settlements have to be removed first, and their day,
     January 10, is then refused as before the new decision.
   - Changing the labor guarantee from 2 years to 24 months marks both too. So, on another door, did
     changing only the unit of a guarantee of 0.
2. **A half-made decision passes to a different bill when another tab restores a backup.**
   - *Input:* the records have one door with no guarantee, and Bolt's A-1: Motor labor $100, call-out
     $40. In one tab choose Split, dispute $50 and type the reason "Bolt overcharged on A-1", without
     saving. In a second tab, restore a backup whose one machine is another such door, and whose one
     bill is Zed's Z-9, with the same charges.
   - *Right:* Z-9 starts from its own advice, *Pay $140.00*, with no reason, as it does in the tab
     that restored. What was typed was about another firm's bill.
   - *Seen:* the first tab shows Z-9 with Bolt's reason and *Pay $90.00 and dispute $50.00*, and no
     warning. One click makes a letter to Zed that says "Bolt overcharged on A-1". If Z-9's charges
     are for another part, just the reason passes to it.

### For the owner to decide

I saw each of these. They follow the rules as written, or come with a warning, but could hurt.

- **A full storage can split the records between two tabs.** If one tab's save is refused and
  another tab then saves, the first goes on failing to save even once there's room. It still blames
  the storage and says to download a backup, but that backup lacks the other tab's work.
- **A tab from before this version drops the marks, with no warning.** One tick on a letter there
  left two Front doors in service at Elm Street.
- **A bill can be paid twice under other spellings.** Bolt's B-1, entered again as "B 1" from "Bolt
  Ltd" with its report day off by one, gets *Pay it* and no warning.
- **A firm can be held to a part that another took out.** Bolt and Cole each replace the Motor on one
  day, as visit 1, and only Bolt guarantees it. Bolt is asked for the next repair, whoever was last.
- **A late bill for the old door can land on the new one.** With the new door installed on
  February 10 and the old one out on February 15, a February 12 fault that's entered from Queue is
  put to Dane. Edit can't move it to the old door, so it has to be deleted and entered again.
- **A mark can't be undone while a new machine has the name,** as README.md's first question says.
  Renaming the old door, as the page advises, also changes the subject of its existing letters.
- **The biller may never be told of money that's held back.** Cole's letter asks Cole for $10, and
  says that Apex is asked for $140. If the $10 is settled before it's sent, it's no longer a letter
  to send, though the $140 is still open. A notice would have stayed on the list.
- **Unticking a letter forgets the day that it was sent,** with no question. Ticking it again records
  today, which restarts its age and its wait for a reminder.
- **An entry such as "$50" or "90 days" is wiped** by a click on *Add a part* or on a part's name. A
  notice at the foot of the page quotes it, but the bill then saves without that charge or guarantee.
- **A backup can be refused in another time zone.** With a mark made in New York just after midnight,
  it "has a date in the future" in Los Angeles.
- **A printed letter is headed "Already Under Warranty",** with the page's logo, above the bank's name.

## January 9, 2027, a second review, of 8a2a424

The code is as the review above found it, so its bugs stand. I drove the built page in Chromium, a
key at a time, with its clock on March 1, 2027. The door is that of TICKET.md's cases, with no bills
unless they're named. "Bolt's bill" is B-1, reported January 5, 2026: Motor repaired, labor $100,
call-out $40.

**Tried, with nothing wrong found:** the tables' sorts and filters, with their totals and CSV, for
firms with commas, quotes and accents; letters and Replace over several printed pages, and in dark
mode; five locales, in zones from UTC-11 to UTC+14; the largest amounts, terms and visit numbers;
removing and adding a bill's parts; Back, Escape, a held Enter and bad addresses; storage that's
blocked or cut short; a decision made under a wrong clock; and downloading, erasing and restoring
records with a mark, a reminder and settlements. With 550 bills on one machine, or 3,750 letters,
each screen, decision and tick that I timed took under a second.

### Bugs

1. **A reason that's written to the biller goes in the other firms' letters too.**
   - *Input:* the door has Apex's 2 years on labor, and none on materials. Bolt's bill also has $200
     of Motor materials. Keep the advised split, and dispute $50 of the materials as well. The form
     says that a reason is "Needed for the letter", so type "You overcharged for the motor. Our
     agreed price is $150." Decide, and open the letter to Apex.
   - *Right:* only Bolt's letter has those words. They're the grounds for a charge that's put to
     Bolt alone, and Apex's letter has no charge that needs a reason.
   - *Seen:* "Dear Apex, … You overcharged for the motor. Our agreed price is $150. Please pay Bolt
     $140.00". Apex is accused in Bolt's place, and learns a rival's price. The split can't be made
     without a reason, and the page can't leave it out of one letter.
2. **A returned bill says "No guarantee" of charges that another firm had guaranteed.**
   - *Input:* on Bolt's bill, choose Return, give any reason and decide.
   - *Right:* the bill's page doesn't deny Apex's guarantee, which was in force for both charges.
     The letter to Bolt rightly leaves it out. But if Bolt won't credit the bill, whoever opens it
     needs to know that Apex can be asked for the $140.
   - *Seen:* both charges go from "Guaranteed by Apex through Jun 1, 2027" to "No guarantee", while
     the chart beside them shows Apex's guarantee running. Nothing is marked Outdated.
3. **For up to a minute after the date changes, the page records the old day.**
   - *Input:* restore site/src/golden/settled_backup.json on March 1, and open Bolt's letter. Move
     the clock on three days, as when a laptop wakes after a weekend, and tick the letter at once.
     I moved the page's clock, and didn't put a machine to sleep.
   - *Right:* it's sent on March 4. README.md says that a tick "records today".
   - *Seen:* it's sent on March 1, which makes its reminder due three days early. A reminder that
     was opened and ticked then was dated March 1 too. A tick a minute later gave March 4.

### For the owner to decide

- **A private note can end up in the letters.** Under Pay, the reason is "only for your own
  records". I typed "Bolt pads its hours. Drop them in June.", and then gave the door the labor
  guarantee that it lacked. The form changed to Split and kept the note, as README.md says. The note
  hid the hint that it now goes in a letter, and one click put it in Bolt's and in Apex's.
- **An overcharge on a guaranteed charge can't be put to the biller by a split.** Disputing $30 of
  the labor on Bolt's bill, for an hour too many, asks Apex to pay Bolt that $30.
- **An unsent letter asks for money that has already come.** With $50 of Bolt's $80 on C-2
  recovered, its letter is still to send, and says "Please pay Cole $80.00". Cole's notice likewise
  says that Apex is being asked for $100, of which the bank has conceded $70.
- **A call-out with no part is never covered.** Bolt comes back three days after a repair with 90
  days on labor, and bills only a call-out. The advice is *Pay it*, since "Nothing on this bill was
  under guarantee".
- **A name's capitals can't be corrected once two records have it.** Editing "bolt" to "Bolt" on
  either of two bills saves "bolt" with no message, and the letter begins "Dear bolt". An installer
  and a branch are the same.
- **One invoice for two machines can't be entered under its own number.** The second is refused as a
  repeat, so it needs a made-up number, which its letters would then cite.
- **Enter in a part's name can save a half-filled bill as a free visit.** With "Dri" typed, to get
  the known "Drive motor", and no amounts yet, Enter saved a *No charge* visit. Its page opens and it
  can be edited, but it isn't in the queue.
- **Searching Bills for an amount as it's shown finds nothing.** "$1,251.50" has no rows, and
  "1,251.50" has the bill.
- **The sample's Replace prints a first sheet with only the page's name,** on US Letter. The list is
  whole on the second, and on A4 it takes one sheet.
