# Tomorrow's Paper Drills

Adaptive arithmetic practice for a one-room school with one laptop. Each child gets a paper slip at their own level, the teacher enters only the numbers that were missed, and the next slips follow from that. The page is in English and Spanish. It has no server, and keeps the class in the browser.

It's written in Stet, whose pages are experimental. It has only been tried in Chromium, and has been printed to PDF but not on a printer.

    stet run --watch    # serves it at http://127.0.0.1:8080
    stet test           # runs the tests, some of them in Chromium. --scripts adds all the codes
    stet prove          # proves the claims
    stet release        # writes site/dist, which any static host can serve from any folder

## Using it

Choose **Try an example class** to look around, or start on the Class screen.

1. **Class.** Add each pupil, with an age and a starting skill. Download a backup now and then, since clearing the browser's data erases the class.
2. **Print.** Untick anyone who'll be away, print on one side of A4 or Letter, and cut along the dashes. Until a day is printed, it and its ticks are kept while you visit other screens, but not through a reload or a change of language. Ticks don't last overnight, when the screen goes on to the next day. Printing again gives the same questions.
3. **Mark.** Click the questions that were wrong, or type their numbers and press Enter. `3 7` and `5-8` are misses, `0` is none, and `a` is absent. Any day's marks can be changed later. Enter doesn't select the next field's old marks, so what you type there is added to them.
4. **Teach.** When a child keeps failing a skill, the Print screen lists it under "Lessons to give". Press **Taught** once you've given the lesson.

**Map** shows the class on the 24 skills, and a name leads to that pupil's slips. **Find a slip** brings back any slip and its key from its code. After one visit over HTTPS or on localhost, the page opens without a network. Until the language button is pressed, it may open in either language, depending on the address, the browser's language and whether there's a network.

## The rules

These always hold. The first three are the brief's, and the owner added the rest.

- A slip's code always reproduces exactly the same questions and key.
- Absent children and unmarked slips never count as failures.
- A pupil is suggested as a helper only for a skill that pupil has mastered.
- Nothing on a printed sheet is cut off, or printed over anything else, whatever the pupils are called.
- Between one move by hand and the next, a pupil's slips count in the order of their days. The one exception is marks that an earlier version saved, below.
- However often a day is printed, its slips send at most two children to one helper, unless it's planned again.
- No printing, first or later, names a helper who hasn't mastered that slip's skill at that moment.
- No new slip or helper check is ever for a skill that's held for that pupil.
- Only marked slips make a skill wait. Absences and unmarked slips never do.
- A lesson never masters a skill, and never makes anyone a helper.
- Every new slip or check of the three times-table skills has the same number of questions from each of its tables.
- No slip asks a question twice.
- An absent or unmarked slip never keeps a move from being replaced or undone.
- What's clicked or typed on the Mark screen is saved for that slip, or the teacher is told that it wasn't, so long as the page stays open.
- Changing a pupil's name never changes who's ticked.

The brief leaves the rest open, so these are this page's choices, or the owner's answers.

- A slip is **good** with at least four in five right, **hard** with half or more wrong, and otherwise **shaky**.
- Two good slips in a row **master** a skill. The next slip is for the first skill that the pupil doesn't know and that isn't held. If there's none, they review whichever they've gone longest without showing, of those that aren't held.
- Three slips in a row that aren't good, or two if either was hard, **step a pupil back** to the prerequisite that they've gone longest without showing. They have to master it again. Counting has no prerequisite, so there the page asks for the teacher's time.
- The second time that misses persist on a skill, nothing is reopened, and it **waits for a lesson**. Mastering it, a lesson on it, or any move by hand ends the wait and restarts the count. Counting never waits.
  - The first time counts even if it reopened nothing, because a prerequisite was open already.
  - A skill is **held** if it waits, or builds on one that does, directly or through others. Several can wait at once. A pupil who has mastered a held skill can still help with it.
  - Slips that are already printed can be reprinted and marked, and still count. Two good ones in a row master a waiting skill, and more bad ones of it reopen nothing.
  - Waits are worked out from the marks, so correcting a mark corrects them, and a class from an earlier version is judged by these rules as it opens.
  - While anybody waits, the Print screen lists **Lessons to give**, whatever the day and the ticks, by skill in the map's order and then youngest first. Each entry has the missed questions, with their answers, from that pupil's last slip or check of the skill that wasn't good. The list isn't printed.
  - The key of a waiting pupil's slip says "Needs a lesson", with their first waiting skill at that printing. The slip itself, a check's key and **Find a slip** don't. The pupil's own map marks the skills that wait, and the slip that began a wait says "Waits for a lesson".
- **Taught** records a **lesson**. That skill starts afresh, and takes two good slips in a row after the lesson. No other skill's record changes.
  - A lesson counts where a slip would that was printed at that moment, for today or for the latest day that the pupil has a marked slip for, whichever is later. So a mark that's entered under the wrong month dates the lesson there, with no warning. It isn't a move, so slips go on counting by their days. A later move never takes it along.
  - If corrected marks mean that the skill wasn't waiting at that point, the lesson changes nothing.
  - Lessons outlast a reload, a backup and planning a day again. The pupil's page lists each among the slips, under the day that it counts on, and asks before it takes one back. An earlier version of the page can't read a class that has a lesson.
- Slips count in the **order** of their days, whenever they're printed or marked, and those of one day in the order of printing. Correcting a mark corrects all that followed from it.
  - Moves by hand have no dates. A slip that's printed after a move never counts before that move, even if a slip for a later day does.
  - In a class or a backup from an earlier version, the slips that were already marked keep the order that they were printed in, so everyone stands where they did. To have one count by its day, clear its marks and enter them again.
- **Moving** a pupil by hand starts that skill afresh. Its slips that are already printed for today or later, and aren't marked yet, count after the move, as if they were printed then. So do any such slips of other skills that come after one of those. Their other slips count before it, from where they stood then, however late those are marked.
  - The next move **replaces** it just when no marked slip or check counts between them. Absent and unmarked slips never stand in the way, whatever their days. Moving straight back then **undoes** it, unless a skill was waiting, and the slips on either side count by their days.
  - This is worked out from the marks, so a late mark can make both moves count after all, and a class from an earlier version is judged this way as it opens. A move that an earlier version had already replaced is gone for good.
  - A move leads back if it's to where the marks put the pupil before the moves that it replaces, or did when it was made. So marking the slips from before an undone move doesn't revive it, unless that makes a skill wait. An earlier version of the page can't read a class in which this one has undone a move.
- **Starting a pupil beyond a skill isn't mastery.** So when a child is in difficulty and has no helper, an older pupil may get a second slip on that skill, a **helper check**. One good check masters it, unless the one before wasn't good: then it takes two in a row. Bad ones count as any slip does. Checks can be turned off. A day that's partly marked gets no new ones, even if it's planned again.
- A **helper** is older by year of birth, is expected at school, did well on their last slip of that skill, and helps two children at most.
  - A slip **keeps** the helper that it was first printed with, through a reload and a backup. One that was printed with none keeps none, and so does one that an earlier version saved.
  - A reprint names that helper, by their present name, only while they're in the class, are older, are expected at school, have mastered the skill, and did well on their last slip of it. Otherwise it names nobody, until they qualify again.
  - A slip that's added to a day later gets a helper whom fewer than two of that day's slips have kept. Every kept helper counts, whether or not a reprint would name them. Removing a child removes their slips, and so frees their place.
  - "You can help" names just the children whose slips for that day would name that helper now, whether or not they're in this printing. The key and the Print screen's list agree with the slips. **Find a slip** shows neither line.
  - Planning a day again forgets the helpers of the slips that it forgets, and chooses theirs afresh.
- A **tick** on the Print screen stays with its pupil, and never passes to another who's added or restored, whatever they're called. Restoring a backup keeps the ticks of the same pupils, but pupils whom an earlier version added count as new ones the first time.
- On the Mark screen, a **click** acts on the tile or button that was pressed, even when a refusal or a result appears or goes at that moment.
- If **typing** can't be saved, and the teacher goes to another screen or day, the old marks stand, and a warning at the foot of the window names each such pupil and day. It also comes if a click on that slip's own tile replaces the typing before it has been refused.
  - It stays until it's dismissed, or that slip is marked again or is gone. It isn't printed, and doesn't outlast a reload or a change of language.
- The page doesn't ask whether the **paper** came out, so canceling the browser's print dialog still records the day. Wherever "Plan this day again" is offered, its notice says to use it if the paper didn't come out, or a helper will be away.
- The **Map** shows a pupil's name whole, so that no two read alike, and grows taller if the names need the room. Of five or more at one skill, it names three and counts the rest.
- A new slip, check or review of the **times tables** has four questions each from 2, 5 and 10, six each from 3 and 4, or three each from 6 to 9. A question belongs to the table of its first number.
  - The slip goes round its tables, in a fresh order each time, so no three questions in a row are from one table.
  - Its code begins with 5, 3 or 7, and the Map's sample slips are of this kind too. Codes that begin with J, N or R give the uneven questions that they always did. A slip that's already printed keeps its code, and is reprinted, marked and counted as before. Planning its day again replaces it with an even one, if it's unmarked.
  - An earlier version of the page refuses the new codes, and can't read a class that has one.
- Decimals have a **point**, in both languages.
- A **name** has up to 30 letters, and is always printed whole. It has to differ from the others by more than case, spacing or letters that aren't printed. Where a name or a sentence with names is too wide, it goes on in another line, after a space if it has one, and its slip or key grows by that line. So the number of sheets can depend on the language. A letter carries two accents at most (four marks, in scripts such as Hebrew and Thai), and any more are printed beside it on dotted rings.
- Slips are packed into two columns a sheet. The keys share a card, of up to 18 or as many as fit a column, unless splitting them saves a sheet. The search for a tighter packing is cut short if it runs long, so it may miss the very best, and a large class can take a spare sheet.

## What's proved

The rules are in site/src/rules/, and their longer proofs are in its proofs/ folder. What follows holds for every input, with two limits:

- The proofs are about the rules, and not the screens. What a screen remembers, passes to the rules, draws and saves is only tested. That includes the Print screen's ticks, and putting names and sentences on a slip or a key.
- Except for a code's questions, no proof rules out a panic or a hang.

A pupil's **history** is their slips, lessons and moves by hand, in order. It keeps the moves that were replaced or undone, and where a pupil stands is worked out without those.

- **Questions.** Every code gives its questions, and they depend on nothing else. There's the right number of them, none repeats, and each is of the kind that its skill's title promises. Each answer is arithmetically right.
- **Times tables.** Every new slip or check of the three skills has four, six or three questions from each table, as the rules say. A code that begins with 5, 3 or 7 never gives three in a row from one table.
- **Codes.** A printed code reads back as itself, in capitals or small letters, with any plain hyphens or spaces. Nothing else reads as that code. A code with one wrong symbol, or with two swapped, is refused.
- **Marking.** A mark changes that one slip, and nothing else about any pupil. Clicking a question changes just that question, and never leaves an absence or a perfect score. Only a blank is read as unmarked, and only `a` as absent. Which numbers are read from the rest is only tested.
- **Records.** Printing changes no mark, and puts each slip's day and code in its pupil's history. A new slip never has the day and code of one that's there already. The Mark screen is given all of a day's slips, each under its own pupil.
  - Planning a day again forgets just its unmarked slips. A move forgets no slip, lesson or earlier move, taking back a lesson forgets nothing else, and removing a pupil removes nobody else.
- **Order.** Between moves, slips and lessons stay in the order of their days, through any printing, mark, move, lesson, taking back or planning again. A new one goes after every move, and after all else of its day or before.
  - A move that's added to a history comes before its skill's unmarked slips for today or later.
  - Leaving out the moves that don't count loses no slip or lesson, and keeps them in the order of their days between the moves that do.
  - Putting an earlier version's history in order loses no slip, and keeps the order of its marked slips and moves.
- **Absences.** Striking the absent and unmarked slips from a history doesn't change where the pupil stands. Only a marked slip that isn't good adds to a run of bad ones, and only to its own skill's.
  - Nor does it change which moves count, or what a new move undoes. That the right moves are replaced or undone is only tested, and what follows speaks of those that count.
- **Mastering.** Every marked slip counts once, in order, by its own skill and misses. Two good slips of a skill master it, if no other mark, move or lesson comes between them. Nobody masters a skill without a good slip of it.
  - One good check masters a skill that the pupil was started beyond, unless they've since gone back to it or been moved below it. But if their last marked slip of a skill was bad, one good slip or check never masters it.
  - Neither a good slip, nor one bad slip straight after a good one of that skill, takes any skill away.
- **The next slip.** Straight after a move, it's for the skill that was chosen. Otherwise it's for the first skill that the pupil doesn't know and that isn't held, or if there's none, for the one gone longest unshown that isn't held. They always know its prerequisites. Keeping track of when each skill was last shown is only tested.
- **Stepping back.** The first time that misses persist on any skill but counting, the pupil has a prerequisite to master. Their next slip is for an earlier skill, unless the failed one is held. At most one prerequisite is reopened, the one gone longest unshown, and no other skill is touched.
- **Waits.** The second time that misses persist on a skill, it waits, and no other skill is touched. Counting never waits. The count restarts just when the skill is mastered, when it's taught while it waits, and at each move that counts.
  - Only a marked slip of that skill that isn't good begins a wait, and it takes at least four of those. Nothing waits straight after a move.
  - A skill is held just if it waits, or one of its prerequisites is held. No new slip or check is for a skill that's held for that pupil.
  - A slip's key is given the pupil's first waiting skill, and a check's is given none.
  - "Lessons to give" has every skill that waits for each pupil and no other, in the map's order, each with that pupil's last slip of it that wasn't good. That the youngest come first, and that nobody is listed twice under a skill, is only tested.
- **Lessons.** A lesson is dated today, or the day of the pupil's latest marked slip if that's later. It starts its skill afresh if that's waiting at that point in the history, and changes nothing else. It masters nothing, and makes nobody a helper. That pressing Taught always ends the wait is only tested.
- **Helpers.** In every printing, "Stuck? Ask" names an older pupil who has mastered that slip's skill, and who has a slip for the day that isn't marked absent. "You can help" names just the children who are sent to that pupil, two at most. A check has neither line.
  - A new slip keeps the helper that it names. A reprint names that helper or nobody, and no mark changes who's kept. A new slip is never the third of its day to keep the same helper, counting slips that aren't in this printing.
- **Lines.** Breaking a name or a sentence into lines keeps every letter and accent, in order. By the page's table of letter widths, no line is too wide. Each is as long as it can be, but it ends at a space if it can, and otherwise avoids parting a letter from its accent.
- **Sheets.** A ticked pupil gets their slip and any check, but just the unmarked ones if either is unmarked. An unticked pupil gets neither. Each slip that's laid out is on the sheets exactly once, and so is its key if keys are on. By the heights that the page works out, no column runs into the margin, and none is blank.
- **Heights.** By those heights, a slip and its key each fit a column of either paper, whatever the 30 letters of each name are. That's for a language whose sentences add at most 29 letters to their names, and whose line about a lesson has at most 59. That English and Spanish do is only tested.
- **Asking first.** The page removes a pupil, restores a backup, plans a day again, takes back a lesson or clears the example only after a yes. That the question was about the same pupil, class, day or lesson is only tested. Other changes don't ask: clearing a slip's marks, moving a pupil, and starting again when the saved class can't be read.

## What's checked as it runs

- A saved class or a backup is refused if two pupils share an id, a name is too long, or a mark isn't on its slip.
- If a backup was edited by hand so that three slips of a day keep one helper, none of them names that helper.
- The packer panics if it's given a piece that's taller than a column, so that nothing is printed cut off.

## What's only tested

- That a code gives the same questions from one version to the next. test/every_code.stet has fingerprints of all 25 million, and drills.tests pins how about 2,200 of them are written out. Those run as native code, and the browser is compared with it on two codes of each skill and kind.
- That even slips ask just the facts that uneven ones did, and that every fact comes up.
- That children get different slips, from each other and from day to day. Twelve pupils' slips of each times-table skill are compared over twenty days, and forty pupils' codes over a year. Two slips can have the same facts in another order.
- That questions and answers are written out correctly, and that typed numbers are read as the right misses.
- That the rules for moving, waiting and lessons agree with a plain model of them, which also covers the reviews.
- That one printing after another never adds up to three children for a helper, that the helper who's saved is the one on the paper, and that a reprint does name a kept helper who qualifies. All three are tried on generated runs, which save and load the class after each step.
- That a helper did well on their last slip of the skill, who's given a helper first, and who gets a check. That a helper is found when one is free is proved of the function that chooses, but telling it who needs help is only tested.
- That a move goes in the right place among the other slips, that it replaces or undoes others when it should, and that it keeps a day's slips and lessons in order. They're compared with a plain model. Generated runs also compare late marks with timely ones, and a pupil whose moves were undone with one who was never moved.
- That a tick stays with its pupil, that typing is saved or warned of, and that no control on the Mark screen moves during a click. The clicks are made with a mouse in Chromium.
- That a saved history is put in order before it's marked, and that names which read alike are refused.
- That printing again straight away gives the same slips, and that each printed slip is on the Mark screen once. Both are tried on generated runs of printing, marking, moving and planning again.
- That the packer uses few columns. It's compared with trying every way, on sets of eight pieces.
- That the table of widths is true to the font, that a slip's or a key's contents fit the height that was packed for them, and that nothing is cut off or overlaps. They're measured in Chromium, with names from many alphabets. The widths are Arial's, and a letter outside the European alphabets is given 1.8 times the type's size, so another machine's fonts could differ.
- That the Map's names are whole, and clear of each other and of the skills. They're measured in Chromium.
- That accents aren't piled too high. The tests count them, since ink can't be measured.
- Everything that the screens show and save, including that each row of the Mark screen sends its own slip to be marked.

That the printer is given as many pages as the Print button says was only tried by hand, on PDFs of up to 90 slips. So was opening without a network, and so was a class of 30 with 400 days of slips, which takes 1.5 MB of the browser's 5, and about a tenth of a second to save a tick. No native speaker has read the Spanish.

## Stet's parts

The page uses the starter's look, extra/data_table, uploads, icons, and the dialog and toast widgets. It leaves these:

- **extra/data_table for the Mark screen,** where each slip is a small form with its own row of tiles, and not a row of columns.
- **extra/data_table's groups for "Lessons to give",** where each entry is a name with its questions under it, and has nothing to sort.
- **extra/zoomable and extra/tree_view for the map,** which fits a laptop whole unless long names crowd a skill, and isn't a tree, since a skill can have two prerequisites.
- **widgets/tabs,** because the screens are links with addresses.
- **widgets/combobox,** because a plain select shows the 24 skills in the order that they're taught.
- **widgets/toasts for the warning about unsaved typing,** which lists several slips with a link to each, and changes as they're marked or their pupils are renamed.
- **extra/undo,** because a mark can be changed at any time, and the page asks before it removes a pupil, a day's slips or a lesson, or restores a backup.
