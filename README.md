# Tomorrow's Paper Drills

This is a web page for a one-room school with one laptop. It prints a paper slip of arithmetic for each child, at that child's own level. The teacher enters only the numbers of the questions that were missed, and the page works out the next slips from those. It packs them onto a few sheets, with answer keys, and names older pupils who can help.

The page is in English and Spanish. It has no server, and keeps the class in the browser. After one visit over HTTPS or on localhost, it opens without a network.

## Running it

The page is written in Stet, whose pages are experimental.

    stet run --watch    # serves it at http://127.0.0.1:8080
    stet test           # runs the tests, some of them in Chromium. --scripts adds all the codes
    stet prove          # proves the claims
    stet release        # writes site/dist, which any static host can serve from any folder

## A day's printing and marking

Choose **Try an example class** to look around, or **Add my pupils** to begin.

1. On the **Class** screen, add each pupil, with an age and a starting skill. Download a backup now and then, since clearing the browser's data erases the class.
2. The **Print** screen opens at the next weekday. Untick anyone who'll be away, print on one side of A4 or Letter, and cut along the dashes.
3. On the **Mark** screen, click the questions that were wrong, or type their numbers and press Enter. `3 7` and `5-8` are misses, `0` is none, and `a` is absent.
4. When a child keeps failing a skill, the Print screen lists it under "Lessons to give". Press **Taught** once you've given the lesson.

The **Map** shows the class on the 24 skills, and a name leads to that pupil's page, where you can move them to another skill. **Find a slip** brings back any slip and its key from its code.

### An example

Add Inti, 6, at Counting to 10. Add Ana, 8, and Rosa, 11, both at Carrying. Print a day, and type the first day's marks from this table. Go back to the Print screen, choose the next day, and it shows their next slips. Then do the same twice more.

| Day | Pupil | Marks | Next slip |
|-|-|-|-|
| First | Inti | `0` | Counting to 10, "One good slip to go" |
| | Ana | `1-4` | Carrying, "Finding it hard" |
| | Rosa | `0` | Carrying, "One good slip to go" |
| Second | Inti | `5` | Adding to 10, "New skill" |
| | Ana | `a` | Carrying, "Finding it hard", with Rosa as her helper |
| | Rosa | `3` | Borrowing, "New skill" |
| Third | Inti | `0` | Adding to 10, "One good slip to go" |
| | Ana | `2 4 6` | Adding to 100, "Stepped back from Carrying" |
| | Rosa | `0` | Borrowing, "One good slip to go", and "Helper check: Adding to 100" |

Rosa's two good slips master Carrying, so Ana's third slip says "Stuck? Ask Rosa." Ana's absence counts for nothing, but her second bad slip steps her back. Nobody has shown Adding to 100 on paper yet, so Rosa is checked on it.

## The rules

A **move** is the teacher's choice of a skill for a pupil. A pupil's **history** is their slips, lessons and moves. A **tick** is a pupil's box on the Print screen. Only a lesson is **taken back**, and a day is **planned again**.

### Rules that always hold

The first three are the brief's, and the owner added the rest. Those in the later sections are the owner's answers, or this page's choices.

- A slip's code always reproduces exactly the same questions and key.
- Absent children and unmarked slips never count as failures. They never make a skill wait, and never keep a move from being replaced or undone.
- A pupil is suggested as a helper only for a skill that they have mastered at that moment, in a first printing or a later one.
- However often a day is printed, its slips send at most two children to one helper, unless it's planned again.
- Between one move and the next, a pupil's slips count in the order of their days. The one exception is under "Earlier versions".
- No new slip or helper check is ever for a skill that's held for that pupil.
- A lesson never masters a skill, and never makes anyone a helper.
- No slip asks a question twice.
- Every new slip or check of the three times-table skills has the same number of questions from each of its tables.
- Nothing on a printed sheet is cut off, or printed over anything else, whatever the pupils are called.
- What's clicked or typed on the Mark screen is saved for that slip, or the teacher is told that it wasn't, so long as the page stays open.
- Changing a pupil's name never changes who's ticked.

### Mastering and stepping back

- Where a pupil stands is always worked out from their history. Any day's marks can be changed later, and correcting one corrects all that followed from it.
- A slip is **good** with at least four in five right, **hard** with half or more wrong, and otherwise **shaky**.
- Two good slips in a row **master** a skill. Starting a pupil beyond a skill isn't mastery.
- The next slip is for the first skill that the pupil doesn't know and that isn't held. If there's none, they review whichever they've gone longest without showing, of those that aren't held.
- Misses **persist** after three slips in a row that aren't good, or two if either was hard. The first time, the pupil **steps back** to the prerequisite that they've gone longest without showing, and has to master it again. If a prerequisite is open already, no other is reopened, but it still counts as the first time.
- Counting has no prerequisite and never waits, so there the page asks for the teacher's time.

### Waits and lessons

- The second time that misses persist on a skill, nothing is reopened, and it **waits** for a lesson. Several skills can wait at once. Mastering it, a lesson on it, or any move ends the wait and restarts the count.
- A skill is **held** if it waits, or builds on one that does, directly or through others. Its slips that are already printed can be reprinted and marked, and still count. So two good ones in a row master a waiting skill, and more bad ones reopen nothing.
- While anybody waits, the Print screen lists "Lessons to give", whatever the day and the ticks, by skill in the map's order and then youngest first. Each entry has the missed questions and their answers, from that pupil's last slip or check of the skill that wasn't good. The list isn't printed.
- The key of a waiting pupil's slip says "Needs a lesson", with their first waiting skill at that printing. The slip itself, a check's key and Find a slip don't. The pupil's own map marks the skills that wait, and the slip that began a wait says "Waits for a lesson".
- Taught records a **lesson**, which starts that skill afresh and changes no other. It then takes two good slips in a row to master it. If corrected marks mean that the skill wasn't waiting at that point, the lesson changes nothing.
- Lessons outlast a reload, a backup and planning a day again. The pupil's page lists each among the slips, under the day that it counts on, and asks before it takes one back.

### Moves, and the order in which things count

- Slips count by their days, whenever they're printed or marked, and those of one day count in the order of printing.
- A lesson counts where a slip would that was printed at that moment, for today or for the pupil's latest marked day, whichever is later. It isn't a move, and no later move takes it along.
- A move starts its skill afresh. It has no date, and a slip that's printed after it never counts before it, even if a slip for a later day does.
- A move takes along its skill's slips that are already printed for today or later and aren't marked yet, with any such slips of other skills that come after one of those. They count after the move. The pupil's other slips count before it, however late they're marked.
- The next move **replaces** a move just when no marked slip or check counts between them. So a late mark can make both count after all.
- If that next move leads straight back, it **undoes** those that it replaces, unless a skill was waiting, and the slips on either side count by their days. It leads back if it's to where the marks put the pupil before those moves, or did when it was made. So marking the slips from before an undone move doesn't revive it, unless that makes a skill wait.

### Helpers

- A **helper** is in the class, is older by year of birth, is expected at school, has mastered the skill, and did well on their last slip of it. They can help with a skill that's held for them.
- A slip **keeps** the helper that it was first printed with, or keeps none, through a reload and a backup. A reprint names that helper, by their present name, while they qualify, and otherwise names nobody. Planning a day again chooses afresh for the slips that it forgets.
- A slip that's added to a day later gets a helper whom fewer than two of that day's slips have kept, whether or not a reprint would name them. Removing a child removes their slips, and so frees their place.
- "You can help" names just the children whose slips for that day would name that helper now, whether or not they're in this printing. The key and the Print screen's list agree with the slips. Find a slip shows no line about helping.
- When a child is in difficulty and has no helper, an older pupil who was started beyond that skill may get a second slip on it, a **helper check**. One good check masters the skill, unless the one before wasn't good, and then it takes two in a row. Bad ones count as any slip does.
- Checks can be turned off. A day that's partly marked gets no new ones, even if it's planned again.

### Printing

- Until a day is printed, it and its ticks are kept while you visit other screens, but not through a reload or a change of language.
- A tick stays with its pupil, even through a backup of the same pupils. It never passes to another who's added or restored, whatever they're called.
- Printing a day again gives the same questions. A ticked pupil gets their slip and any check, but just the unmarked one if the other is entered.
- The page doesn't ask whether the paper came out, so canceling the browser's print dialog still records the day. Planning it again forgets its unmarked slips, and the notice that offers this says to use it if the paper didn't come out, or a helper will be away.
- Slips are packed into two columns a sheet. The keys share a card, of up to 18 or as many as fit a column, unless splitting them saves a sheet.

### Marking

- A click acts on the tile or button that was pressed, even when a refusal or a result appears or goes at that moment.
- If typing can't be saved, and the teacher goes to another screen or day, the old marks stand, and a warning at the foot of the window names each such pupil and day. It also comes if a click on that slip's own tile replaces the typing before it has been refused.
- The warning stays until it's dismissed, or that slip is marked again or is gone. It isn't printed, and doesn't outlast a reload or a change of language.

### Questions and names

- A new slip, check or review of the **times tables** has four questions each from 2, 5 and 10, six each from 3 and 4, or three each from 6 to 9. A question belongs to the table of its first number. The slip goes round its tables, in a fresh order each time, so no three in a row are from one table. These **even** slips, which include the Map's samples, have codes that begin with 5, 3 or 7.
- Decimals have a point, in both languages.
- A name has up to 30 letters, and has to differ from the others by more than case, spacing or letters that aren't printed.
- A name is always printed whole. Where a name or a sentence with names is too wide, it goes on in another line, after a space if it has one, and its slip or key grows by that line. So the number of sheets can depend on the language.
- A letter carries two accents at most, or four marks in scripts such as Hebrew and Thai. Any more are printed beside it on dotted rings.
- The Map shows names whole too, and grows taller if they need the room. Of five or more at one skill, it names three and counts the rest.

### Earlier versions

A class or a backup from an earlier version opens here, and its waits and moves are judged by today's rules. These things differ.

- Its slips that were already marked keep the order that they were printed in, so everyone stands where they did. To have one count by its day, clear its marks and enter them again.
- A move that an earlier version had already replaced is gone for good.
- A slip that was saved before helpers were kept has no helper.
- Its pupils count as new ones the first time that they're restored, so they lose their ticks.
- Times-table codes that begin with J, N or R give the uneven questions that they always did. Such a slip keeps its code, and is reprinted, marked and counted like any other. Planning its day again replaces it with an even one, if it's unmarked.

In the other direction, an earlier version refuses the even codes. It can't read a class that has one of those, a lesson, or a move that this version has undone.

### Limits that the owner has chosen to keep

- A mark that's entered under the wrong month brings no warning, and dates the pupil's lessons there.
- When the saved class can't be read, starting again replaces it without asking.
- Enter doesn't select the next field's old marks, so what you type there is added to them.
- Ticks don't last overnight, when the Print screen goes on to the next day.
- The search for a tighter packing is cut short if it runs long, so a large class can take a spare sheet.
- Until the language button is pressed, the page may open in either language, depending on the address, the browser's language and whether there's a network.

## What's proved

What follows holds for every input. The proofs are about the rules, so what a screen remembers, passes to them, draws and saves is only tested. Except for a code's questions, no proof rules out a panic or a hang.

- **Questions.** A code alone decides its questions. There's the right number, none repeats, each suits its skill, and each answer is right. Every new times-table slip shares its questions equally, and an even code never gives three in a row from one table.
- **Codes.** A printed code reads back as itself, in capitals or small letters, with any plain hyphens or spaces, and nothing else does. One wrong symbol, or two swapped, is refused.
- **Marking.** A mark changes just its own slip, once an earlier version's history has been put in order, which loses nothing and keeps the order of its marks and moves. A click changes just its question, and never leaves an absence or a perfect score. Only an empty field is read as unmarked, and only `a` as absent.
- **Typing.** The rule for a field saves no marks but a button's or the typing's. It saves or refuses typing that's entered or left. It saves or warns of new typing when its row goes, or when it's left by a click on one of that slip's tiles.
- **Records.** Printing changes no mark, and records each slip. A new slip never has the day and code of another of its pupil's. The Mark screen is given all of a day's slips, each under its own pupil. A move forgets nothing, and planning again, taking back a lesson and removing a pupil each forget only what they should.
- **Order.** Slips and lessons stay in the order of their days between moves, through any printing, mark, move, lesson, taking back or planning again, and when the moves that don't count are left out. A new slip or lesson goes after every move and all else of its day or before, and a new move goes before its skill's unmarked slips for today or later.
- **Absences.** Striking out the absent and unmarked slips changes neither where a pupil stands, nor which moves count, nor what a new move undoes.
- **Mastering.** Every marked slip counts once, for its own skill. Two good slips with nothing that counts between them master it, and nobody masters it without one. One good check masters a skill that the pupil was started beyond, unless they've since gone back to it or been moved below it, or their last marked slip of it was bad. Neither a good slip, nor one bad slip straight after a good one of that skill, takes any skill away.
- **The next slip.** It's chosen as the rules say, or is for the chosen skill straight after a move, and the pupil knows its prerequisites. No new slip or check is for a held skill.
- **Steps back and waits.** These begin and end as the rules say, and touch no other skill but the one prerequisite. It takes at least four bad slips of a skill to make it wait. A slip's key is given the first waiting skill, and a check's is given none.
- **Lessons.** "Lessons to give" has just the skills that wait, in the map's order, each with the right slip. A lesson is dated as the rules say, and does nothing but start a waiting skill afresh.
- **Helpers.** "Stuck? Ask" names an older pupil who has mastered the skill, and has a slip for the day that isn't marked absent. "You can help" names just the children who are sent to that pupil, two at most. A check has neither line. A new slip keeps the helper that it names, and is never the day's third to do so. A reprint names that helper or nobody.
- **Lines.** Breaking text into lines keeps every letter and accent in order. By the page's table of widths, each line is as full as it can be without being too wide, and ends at a space, or failing that a whole letter, if it can.
- **Sheets.** Just the ticked pupils get slips, and each slip and any key is on the sheets exactly once. By the page's heights, no column is blank or runs into the margin. A slip and its key each fit a column whatever the names are, if sentences add at most 29 letters to those, and the line about a lesson has at most 59.
- **Asking first.** The page removes a pupil, restores a backup, plans a day again, takes back a lesson or clears the example only after a yes. It doesn't ask before it clears a slip's marks or moves a pupil.

Three more rules are checked as the page runs. A saved class or a backup is refused if two pupils share an id, a name is too long, or a mark isn't on its slip. If a backup was edited so that three slips of a day keep one helper, none of them names that helper. The packer panics if it's given a piece that's taller than a column, so that nothing is printed cut off.

## What's only tested

- **Codes.** That a code gives the same questions from one version to the next is tested by fingerprints of all 25 million, and by pinning how about 2,200 are written out. Those run as native code, and the browser is compared with it on two codes of each skill and kind.
- **Questions.** Tests check that questions and answers are written out correctly, that even slips ask just the facts that uneven ones did, and that every fact comes up. They check that children get different slips, from each other and from day to day, though two can have the same facts in another order.
- **Progress.** A plain model checks mastering, reviews, waits, lessons, and when each skill was last shown. Tests also check that Taught always ends the wait, and that "Lessons to give" has the youngest first and nobody twice.
- **Moves.** Another plain model checks where a move goes among the slips and lessons, which moves are replaced or undone, and the order of a pupil's page. Generated runs compare late marks with timely ones, and a pupil whose moves were undone with one who was never moved.
- **Helpers.** Generated runs check that one printing after another never sends three children to a helper, that the helper who's saved is the one on the paper, and that a reprint does name a kept helper who qualifies. Tests check that a helper did well on their last slip, who needs help and gets it first, and who gets a check.
- **Printing.** Generated runs check that printing again gives the same slips, and that each is on the Mark screen once. The packer is compared with trying every way, on sets of eight pieces.
- **Paper and the Map.** Chromium measures that the table of widths is true, that each slip and key fits its height, and that no name is cut off or overlaps, with names from many alphabets. The widths are Arial's, and a letter outside the European alphabets is given 1.8 times the type's size, so another machine's fonts could differ. Tests count piled accents, and the letters of the English and Spanish sentences.
- **The screens.** All that they show and save is tested, including the example above. That covers which numbers are read from typing, that each row marks its own slip and follows the rule for its field, and that no control moves during a click. It covers that a tick stays with its pupil, that names which read alike are refused, and that a yes applies to what was asked about.

A few things were only tried by hand. The printer was given as many pages as the Print button says, on PDFs of up to 90 slips. The page opened without a network. A class of 30 with 400 days of slips took 1.5 MB of the browser's 5, and about a tenth of a second to save a click.

The page has only been tried in Chromium, and has been printed to PDF but not on a printer. No native speaker has read the Spanish.

## The code

The rules are plain functions in site/src/rules/, and their longer proofs are in its proofs/ folder. Begin with pupils.stet for a history, progress.stet for where a pupil stands, and plan.stet for a day's slips. store.stet saves the class, and screens/ and parts/ draw it. Page tests share the steps in steps.tests and controls.tests.

The page uses the starter's look, extra/data_table, uploads, icons, and the dialog and toast widgets. It leaves these parts of Stet's:

- **extra/data_table** doesn't suit the Mark screen, where each slip is a small form with its own tiles, or "Lessons to give", where each entry is a name with its questions under it.
- **extra/zoomable and extra/tree_view** don't suit the map, which fits a laptop whole unless long names crowd a skill, and isn't a tree.
- **widgets/tabs** isn't needed, because the screens are links with addresses.
- **widgets/combobox** isn't needed, because a plain select shows the 24 skills in the order that they're taught.
- **widgets/toasts** doesn't suit the warning about unsaved typing, which links to several slips, and changes as they're marked or their pupils are renamed.
- **extra/undo** isn't needed, because a mark can be changed at any time, and the page asks before it removes a pupil, a day's slips or a lesson, or restores a backup.
