# Reviews

## 9 January 2027, of fac820b

Two bugs, both seen in the built page in Chromium. All days are in March 2027 unless another month is given, and each case begins with a new class.

### 1. A day's absence stops a move from being undone, and costs a pupil a mastered skill

This needs the laptop's date to change, as it says.

1. Add Rosa, 11, and Beto, 8, both at Carrying. Print the 1st and the 2nd, and mark Rosa `0` on both. She has mastered Carrying, and is at Borrowing.
2. On the 2nd, move her to Carrying.
3. On the 3rd, print that day, and mark her `a`.
4. On the 4th, move her back to Borrowing, and look at the slips for the 4th.

**Right:** the Class screen has 1 under Mastered for Rosa, and Beto's slip says "Stuck? Ask Rosa." She has done no slip since the first move. README.md says that moving a pupil again before they've done a slip replaces the move, and that moving them straight back undoes it. SPEC.md says that an absence never counts as a failure. The page does give this answer if step 3 is left out, or if she's moved back on the 3rd.

**Seen:** Rosa has 0 mastered, and Beto has no helper. Nothing warns of it.

A good slip is lost in the same way. Add Ana, 8, at Carrying, mark the 1st `0`, and move her to Borrowing. Print the 2nd and mark her `a`. On the 3rd, move her back to Carrying. She's at "New skill". Without the absent slip, she's at "One good slip to go".

### 2. Correcting the name of a pupil who'll be away ticks them again

1. Add Rosa, 11, and Beto, 8, both at Carrying. Print the 1st and the 2nd, and mark Rosa `0` on both.
2. On the Print screen, choose the 3rd, and untick Rosa. Beto has no helper.
3. On Rosa's page, change her name to `Rosa Q.`, and go back to the Print screen.

**Right:** she's still unticked, and Beto has no helper. README.md says that a day's ticks are kept while you visit other screens, and that a helper is expected at school.

**Seen:** it's still the 3rd, but she's ticked and has a slip, and Beto's slip tells him to ask her.

### For the owner to decide

Both follow the rules in README.md, but could hurt.

- **Should a slip be marked for a day that's weeks away, with no warning?** One wrong month turns off stepping back and waiting. Add Ana, 8, at Borrowing. On 1 March, print 1 April by mistake, and mark it `0`. From the 2nd, print each day, and mark Borrowing `1-4` and anything else `0`. Borrowing waits on the 8th, so press Taught. That lesson counts on 1 April, after all of March. She then failed Borrowing on seven days running, and was still given it as a "New skill", with no step back and no entry under "Lessons to give".
- **Should the page ask before it replaces a class that it can't read?** README.md says that an earlier release can't read a class that has a new times-table code. I printed one, and opened the release of a08d9a9. It said that the class can't be read, and showed the welcome screen. One click on "Try an example class" then replaced the class, with no question, and today's release opened with the example. The browser keeps a copy of the real class, but no screen leads to it.

### Tried, with nothing found

- Seventy days of a class of 24, with absences, skipped slips and 55 lessons, against a separate model of the rules. All 1,385 slips had an allowed skill, even tables, no repeated question, a right key and no unfit helper. No day could have taken fewer sheets, and the 14 days that were printed to PDF had as many pages as the preview.
- Odd typed misses, a double click on Taught, a hidden or frozen second tab, Back after a change of language, and days in the years 27, 1000, 9999 and 20271.
- A full store, a killed browser, no network, and backups that were cut short or edited.
- Wide, accented and markup-like names on the Spanish sheets, and a class of 40 with 800 days of slips, where no screen took over half a second.

No real printer or other browser was tried.

## 9 January 2027, of 6feea3b

A second look at the same code, where the review above didn't go. Its two bugs are still open. Here are two more, both seen in the released page in Chromium. Days are in March 2027, today is before them, and each case begins with a new class.

### 3. A perfect helper check masters nothing if its pupil is moved before it's marked

1. Add Beto, 8, at Carrying. Print the 1st, and mark him `1-3`.
2. Add Rosa, 11, at Long division. Print the 2nd, which gives her a helper check on Carrying.
3. Move Rosa to Long multiplication.
4. Mark her check `0`, and look at the slips for the 3rd.

**Right:** Rosa has mastered Carrying, and is Beto's helper. README.md says that one good check masters a skill that the pupil was started beyond, "unless they've since gone back to it or been moved below it", and lists that as proved. She has always been beyond Carrying. The page does give this answer if steps 3 and 4 are swapped, or if step 3 is left out.

**Seen:** the check says "8 of 8 right", with no "Mastered". Rosa has 0 mastered, Beto has no helper, and she's given the same skill's check again. Nothing warns of it.

It isn't only new pupils. Add both before the 1st, with Rosa at Adding to 100. Mark her `0` on the 1st, move her to Long division, and print the 2nd. On the 2nd, move her to Short multiplication, and then mark her check `0`. The result is the same.

### 4. After a typo is corrected, the first click on the next child's slip is lost

This needs a real mouse press and release in the middle of a tile. It was seen in both languages, in windows 1366 and 1024 wide.

1. Add Ana and Beto, both 8 and at Carrying. Print the 1st and the 2nd, and mark Beto `0` on the 1st.
2. On the Mark screen for the 2nd, type `3 9` for Ana, and press Enter. It's refused, since there's no question 9.
3. Change the 9 to an 8, and don't press Enter.
4. Click Beto's questions 4 and 6.

**Right:** Beto has 6 of 8 right, and stays at Carrying. That's what happens if Enter is pressed in step 3.

**Seen:** Ana's marks are saved, and Beto's row jumps up while the button is down. Only his question 6 is ticked. He has "7 of 8 right", has mastered Carrying, and goes on to Borrowing. The only sign is that tile 4 didn't turn red. A click on "None missed" is lost in the same way when it's the one that brings up the refusal.

### For the owner to decide

- **Should Enter select what's already in the next child's field?** It doesn't, so marking a pile again adds to the old digits. With Beto at Tables of 6 to 9 and marked `1`, reload, press Enter in the field above his, type `2` and press Enter. He's saved as missing question 12.
- **Should a typo be able to go unseen?** Mark Luz `0` at Carrying, replace that with `1 2 3 4 5 9`, and click Print at the top. Nothing is saved or said, and her perfect score stands.
- **Should a day and its ticks last overnight?** On Monday evening, untick Rosa for Tuesday, and leave the page open. On Tuesday morning it shows Wednesday, with Rosa ticked. She's ticked on going back to Tuesday, too.
- **Is a spare sheet acceptable in a large class?** README.md says that the packer may miss the best. Of 600 layouts for 8 to 45 pupils, 18 could have taken a sheet less. All had 28 pupils or more, and all but one had the keys off. For one such, take A4 with no keys, and pupils aged 9: nine at Adding to 10, eight at Tables of 6 to 9, six at Carrying, six at Fractions of amounts and five at Long division. They take five sheets, and fit on four.
- **Should a Spanish browser open in Spanish?** Until the language button is pressed, it opens in English with a network, and in Spanish without one. In an English browser, a bookmark of index.es.html does the opposite.

### Tried, with nothing found

- Late evening in Lima's time zone, and typing a day into the date field a key at a time.
- Printing in dark mode and with a toast showing, marking in high contrast, and printing from Find a slip.
- Serving from a folder, and changing the language for the first time with no network.
- Changing a pupil's name, age and skill in one save, and clicking a tile straight after typing valid misses.
- All 600 of those layouts had the right number of slips and keys, and none took over a fifth of a second.

No real printer or other browser was tried.
