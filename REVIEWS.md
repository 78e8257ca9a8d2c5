# Reviews

## 9 January 2027, of fac820b

Two bugs, both seen in the built page in Chromium. All days are in March 2027 unless another month is given, and each case begins with a new class.

### 1. A day's absence stops a move from being undone, and costs a pupil a mastered skill

This needs the laptop's date to change, as it says.

1. Add Rosa, 11, and Beto, 8, both at Carrying. Print the 1st and the 2nd, and mark Rosa `0` on both. She has mastered Carrying, and is at Borrowing.
2. On the 2nd, move her to Carrying.
3. On the 3rd, print that day, and mark her `a`.
4. On the 4th, move her back to Borrowing, and look at the slips for the 4th.

**Right:** the Class screen has 1 under Mastered for Rosa, and Beto's slip says "Stuck? Ask Rosa." She has done no slip since the first move. README.md says that moving a pupil again before they've done a slip replaces the move, and that moving them straight back undoes it. SPEC.md says that an absence never counts as a failure. The page does give this answer if step 3 is left out, or if she's moved back on the 3rd.

**Seen:** Rosa has 0 mastered, and Beto has no helper. Nothing warns of it.

A good slip is lost in the same way. Add Ana, 8, at Carrying, mark the 1st `0`, and move her to Borrowing. Print the 2nd and mark her `a`. On the 3rd, move her back to Carrying. She's at "New skill". Without the absent slip, she's at "One good slip to go".

### 2. Correcting the name of a pupil who'll be away ticks them again

1. Add Rosa, 11, and Beto, 8, both at Carrying. Print the 1st and the 2nd, and mark Rosa `0` on both.
2. On the Print screen, choose the 3rd, and untick Rosa. Beto has no helper.
3. On Rosa's page, change her name to `Rosa Q.`, and go back to the Print screen.

**Right:** she's still unticked, and Beto has no helper. README.md says that a day's ticks are kept while you visit other screens, and that a helper is expected at school.

**Seen:** it's still the 3rd, but she's ticked and has a slip, and Beto's slip tells him to ask her.

### For the owner to decide

Both follow the rules in README.md, but could hurt.

- **Should a slip be marked for a day that's weeks away, with no warning?** One wrong month turns off stepping back and waiting. Add Ana, 8, at Borrowing. On 1 March, print 1 April by mistake, and mark it `0`. From the 2nd, print each day, and mark Borrowing `1-4` and anything else `0`. Borrowing waits on the 8th, so press Taught. That lesson counts on 1 April, after all of March. She then failed Borrowing on seven days running, and was still given it as a "New skill", with no step back and no entry under "Lessons to give".
- **Should the page ask before it replaces a class that it can't read?** README.md says that an earlier release can't read a class that has a new times-table code. I printed one, and opened the release of a08d9a9. It said that the class can't be read, and showed the welcome screen. One click on "Try an example class" then replaced the class, with no question, and today's release opened with the example. The browser keeps a copy of the real class, but no screen leads to it.

### Tried, with nothing found

- Seventy days of a class of 24, with absences, skipped slips and 55 lessons, against a separate model of the rules. All 1,385 slips had an allowed skill, even tables, no repeated question, a right key and no unfit helper. No day could have taken fewer sheets, and the 14 days that were printed to PDF had as many pages as the preview.
- Odd typed misses, a double click on Taught, a hidden or frozen second tab, Back after a change of language, and days in the years 27, 1000, 9999 and 20271.
- A full store, a killed browser, no network, and backups that were cut short or edited.
- Wide, accented and markup-like names on the Spanish sheets, and a class of 40 with 800 days of slips, where no screen took over half a second.

No real printer or other browser was tried.
