# Reviews

## 8 January 2027, at 8eee5aa

One bug, in the form for a State. None was found in the dates.

### Bug: typing a group's whole name and pressing Enter can put the State in another group

**Input.** Start a blank treaty, and add three States. For each, type its group under "Groups it belongs to", press Enter, and save: Arden "riparian", Brisa "non-riparian", and then Corvo "riparian". Add the condition "every riparian State", and record Arden's ratification on 1 January 2026.

**Right answer.** Corvo is riparian, since that's what was typed, and it's exactly the name of a group that the treaty has. So "The conditions are not yet met", and Corvo is the one further ratification. The page gives that answer if Tab is pressed in place of Enter.

**What it did.** It put Corvo in "non-riparian", and said "Enters into force on 1 April 2026". The form's suggestion and chip do read "non-riparian", but there's no warning.

The same happens to a new group, though the form says "Pick one, or type your own". With "Annex II" in the treaty, "Annex I" and Enter gives "Annex II". With "non-coastal", "coastal" and Enter gives "non-coastal".

### For the owner to decide

Each of these was seen, and follows README.md.

- **A hidden named day can be lost unseen.** Corvo ratifies on 1 May and names 10 May. Untick the box, correct the action to a signature, save, and correct it back. With the box ticked again, Corvo is bound from 31 May. Neither form spoke of the named day, and Undo only lasts until the page is left. Should the form warn, as it does when a ratification is moved past its hidden day?
- **An early named day isn't explained in the register.** With a start of 2 April, Brisa names 1 February. Its line ends "It names 1 February 2026.", and only "Dates by State" says that it's held to the general date. Should the line say so too?
- **Look-alike names count twice.** "Arden", and "Arden" with a Cyrillic е, are two States, and together meet a clause that asks for two. Should the second be refused, or get a warning?

### What was tried

All of it was on the built page, in Chromium.

- **The proved rules,** against a day-by-day model written for this review: 600 generated treaties, each on five days, with routes, measures, named days, both lapse rules and many actions on one day. The verdict, the trigger and its route, the kind of warning, the candidates and "Dates by State" always agreed.
- **The forms:** half-typed and impossible dates, odd numbers, markup in a name, saving twice, correcting earlier actions, correcting a group's chip, Undo's keys while a form is open, and removing a condition or a route in the middle of typing.
- **Saved work:** replacing a treaty and getting it back, a second tab, full storage, and files that are empty, cut short, edited by hand or begin with a byte order mark.
- **Size:** with four routes, an edit took 0.3 s for 200 States and 544 actions, and 2.3 s for 1,000 States and 2,656 actions.

## 8 January 2027, a second review, at c99e9bc

Three bugs, worst first. Two save something that wasn't entered, and one is in a search. The code hasn't changed since the review above, so its bug is still open.

### Bug: a refused date still changes the clause, to a date that nobody entered

**Input.** The clause asks for two States and waits three months. Arden ratifies on 1 January 2026 and Brisa on 2 January, and "but not before" is 1 June 2026. Click that field's month, type 09 31 2026 over it (there's no 31 September), and click elsewhere.

**Right answer.** The entry is refused and the clause is left alone, as it is for a bad number. So the treaty still enters into force on 1 June 2026.

**What it did.** A notice asks for a valid date, but the verdict says "Enters into force on 3 September 2026", the article says "not before 3 September 2026", and both outlast a reload. The notice doesn't say that the clause has changed.

- A short year does it too. 12 31 27 brings "Enter the year in full", and saves 31 December **2026**.
- A route's opening date does the same: 09 31 2026 opens the route on 3 September.
- Undo goes back through such dates even after a good entry. With 12 15 2027 typed over 1 June 2026, it gives 15 December 2026, 1 December 2026 and 1 January 2026, and only then 1 June.

### Bug: a figure that should be refused is saved as a blank, if a group is then clicked

**Input.** The clause asks for at least half of the tonnage. Arden is coastal, has 600, and ratifies on 1 January 2026. Brisa has 1,000 and hasn't ratified. In Brisa's form, change its figure to "1 200", click the field for groups, click "coastal", and click "Save".

**Right answer.** "Save" refuses the figure, as it does if no group is picked, or if the group is picked with the keys. With 1,000 or with 1,200, "The conditions are not yet met".

**What it did.** The click on "coastal" emptied the figure's field, and "Save" then erased Brisa's 1,000. The page said "Brisa was saved" and "Enters into force on 1 April 2026", with Arden at 100%. "12.5" is saved as a blank too. There are two hints, but neither names Brisa's figure: a notice outside the form says "This page has changed, and your text may not have been saved. You had typed: “1 200”", and the meter says that one figure is blank.

### Bug: searching "Dates by State" for "latecomer" finds none

**Input.** In the example "a sea convention in force", open "Dates by State" and search for "latecomer".

**Right answer.** Dravonia, Elstrand and Jorvalia, whose rows show that word under "Basis". The search finds the text of the other columns, and the register's finds its "Effect".

**What it did.** "No results". "General" finds nothing either.

### For the owner to decide

- **A long title can stop "Download".** With a title of 240 bytes or more, no file was saved, and the page said nothing. The Aarhus Convention's Russian title is 148 characters and 275 bytes. This was Chromium on Linux with no window, and one with a window may ask for another name. Should the file's name be shortened?
- **A wait of "on the same day" leaves the article speaking of a period that it doesn't have.** Paragraph 1 then has none, but paragraph 3 still says "the day from which that period runs", and paragraph 2 can say "the period shall run afresh". Should they be reworded?
- **A double click on a condition's × removes two conditions,** since the next one moves under the pointer. In the sea convention, only the population's is left. Should the second click be ignored?
- **Enter in the empty field for groups adds a group,** if the field was clicked first. Its chip does show. This may belong with the first review's bug.

### What was tried

All of it was on the built page, in Chromium, and away from where the first review looked. The rules were read but not run against a model again, and nothing was found in them.

- **Typing:** the clause's own dates and numbers a key at a time, a bad entry followed by a click elsewhere in its form, numbers in five locales, and groups with commas, repeats and Escape.
- **The tables:** search, sorting, a filter while the day changes, and a later page while the treaty is replaced.
- **Saved work:** a killed browser, a frozen tab, coming Back to a tab after another has edited, Undo after a second tab has only looked, blocked storage, a slow load, and downloads under odd titles.
- **Files and names:** repeated keys, two treaties in one file, odd ids, blank and repeated groups, and groups and measures named "none", "0" or `__proto__`.
- **The rest:** the copied article, both ends of the calendar, "Today" in the farthest time zones, a phone both ways up, dark mode, and long and Arabic names. With 195 States, four routes and a wait that starts again, saving an action took 0.5 s.
