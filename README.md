# Treaty Commencement Clause Builder

This web page helps you draft the clause that says when a treaty takes effect, and try it against a register of invented States. You compose the clause from menus, and record each State's signature, ratification (its formal acceptance) or withdrawal. The page drafts an article that you can copy, works out every State's dates, and shows which single further ratification would complete the conditions.

It has no server. It's written in Stet, whose pages are experimental, and it has only been tried in Chromium.

    stet run --watch    # serves it on this machine (needs Node 22.15 or later)
    stet prove          # proves the claims
    stet test           # runs the tests
    stet release        # writes the site to site/dist

## An example

1. Choose "New", and then "A blank treaty". Its clause already waits three months.
2. Choose "Add a condition", and then "A number of States". Change the 3 to 2, and press Enter.
3. Use "Add a State" to add Arden with 6 people, Brisa with 2 and Corvo with 1.
4. Use "Record an action" to save a ratification by Arden on 1 January 2026, and one by Brisa on 2 January 2026.

   The verdict at the top now names Brisa's ratification as the **trigger**, which is the event that completes the conditions. It says "Enters into force on 2 April 2026". That's the **general start date**, on which the treaty takes effect and binds the States that had ratified by the triggering day.
5. Record a ratification by Corvo on 1 May 2026, and open "Dates by State".

   Corvo is a **latecomer**, which is a State that ratifies after the triggering day. This clause makes a latecomer wait 30 days, so Corvo is bound from 31 May 2026.

"New" also has four larger examples.

## The rules

### Which States count

- Everything is judged at the close of a day. Actions that share a day go in the order that they were entered.
- A State counts from the day that it ratifies, and stops counting on the day that it withdraws. A signature never counts, and a State can ratify without signing.
- No State is counted twice. A repeated ratification stays in the register, marked as having no effect.
- The region is every listed State. Populations, figures and groups don't change over time.

### Conditions and shares

- A condition asks for a number of States, some or all of a group, one particular State, or a share. Whatever the conditions say, a treaty needs at least one ratification. "Every State" of a group with no members is never met.
- A share is of the population, or of a measure that you add, such as "tonnage". It can be limited to one group, and then only its members count, both among the ratifiers and in the total.
- Shares are compared exactly, though percentages are shown rounded down. A share of a total of 0 is never met.
- Each State has a figure for each measure. A blank counts as 0, and a condition's meter says how many of the figures in its total are blank.
- A measure that a condition uses can't be deleted. Deleting any other deletes its figures.

### Routes

- A clause has one to four numbered routes, each with its own conditions. They share the periods, the earliest date and the rule for a lapse. A clause with one route never speaks of routes.
- Route 1 is always open, and can't be removed. Each other route starts as a copy of it, and may have an opening date. Removing a route renumbers those after it.
- The conditions are met on a day when all those of one open route hold together. Two routes are never mixed.
- Adding a route never delays the general start date or takes it away. It can delay one State's own date, since an earlier trigger may make that State a latecomer.

### The trigger and the general start date

- You choose what happens if the conditions lapse during the wait. By default the date stands, and the triggering day is the first on which they're met. If the wait has to start again, it's the first from which they're met on every day of the wait.
- The trigger is a route's opening if ratifications from before the triggering day, which still stand at its close, already meet an open route. Otherwise it's that day's first standing ratification to complete an open route. The verdict names the route, and takes the lowest-numbered in a tie.
- The general start date is the end of the wait, or the clause's earliest date if that's later. A period that ends in a short month ends on its last day, so three months after 30 November is the last day of February.
- If the wait is "on the same day", the article speaks of no period.
- Once the treaty is in force, it stays in force, however many States leave.

### Each State's own date

- No State is bound before the general start date, and none has a date while the treaty has none.
- A State that has ratified by the triggering day is bound from the general start date. A latecomer is bound from the end of its own wait, or from that date if it's later.
- While "A State may name its own date" is ticked, the article has a last paragraph that allows this, and the form for a ratification has an optional "Named day". The box starts unticked, in older treaties too. Unticking it keeps the named days, but ignores them.
- Any ratifier may name a day, which becomes its own date, whether that's sooner or later than it would have had. Its basis in "Dates by State" is "Named by the State". If the day is before the general start date, the State has that date instead, and only that table says so, with "Named by the State, held to the general date".
- A named day is treated as any other State's date by withdrawals, the warning, the timeline and "Next event". It never changes the day from which the State counts, the trigger, the general start date or another State's dates. A latecomer that names a day is still called a latecomer in the register.
- The register and the form's preview end with words such as "It names 10 May 2026.", except for a repeated ratification.
- A named day can be the day of the ratification, but no earlier, even while the box is unticked. The form then refuses to move the ratification past its named day, and says to tick the box to change that day.
- Correcting a ratification to a signature or a withdrawal drops its named day. There's no warning, even if the unticked box hides that day.

### Withdrawals

- A State that withdraws before it's bound never is. A ratification that's withdrawn later the same day never counts, and the register says that it never took effect.
- A State that's already bound stays bound through its notice, and isn't bound on the day that it's released.
- If a new ratification takes effect by that day, the State is never released. The register says so of both actions, and doesn't call the State a latecomer.
- A withdrawal that's made good on the same day costs a State its date, if it wasn't yet bound. It never stops counting, but its new ratification makes it a latecomer, which waits unless it names a day.

### Warnings and lost dates

The page follows the article that it drafts, even where that leaves a hole. If the date stands, a treaty enters into force even when every State has withdrawn during the wait. If the wait starts again, a State that ratifies during it can keep the conditions met, though as a latecomer it may not be bound at the start. The page points such things out.

- The verdict warns of a start with too few States. It takes those that are or will be bound on the general start date, including any that have given notice. If they meet any route that's open by then, there's no warning. Otherwise it says that there are none, or lists what they lack for the trigger's route, in the clause's order.
- A start date is lost on a day that has none when the day before had one, which can only happen if the wait starts again. Each withdrawal of that day that takes a ratification back says so, in the register and in the form, even once a new date is fixed. While the chosen day has no date, the verdict says that the conditions are no longer met, and gives the latest loss.
- The verdict leaves room for these words on the other days too, so that the timeline stays still during a drag. That shows as a blank band, in a treaty whose withdrawals during a wait, or whose named days, could bring a warning.

### Looking at a day

- The page shows the day of the latest action until you choose another. Drag across the timeline, or type in "At the close of". "Today" goes to the real date.
- The verdict, "Dates by State" and "One more ratification" leave out any action after the chosen day, and an opening after it fixes nothing yet. While there's no start date, the verdict names the next route to open that the States which count already meet, and takes the lowest-numbered in a tie.
- The register and the timeline look ahead to openings. "Next event" stops at every opening, even one that changes nothing.
- "One more ratification" offers each State that would complete a route that's open on the chosen day, and gives the others' shortfalls for each open route.

### Names

- Two names match if they differ only in case, spacing, characters that don't show, or the style of an apostrophe (' ‘ ’ ʼ) or a dash (- ‐ ‑ – —). A letter of another alphabet, such as a Cyrillic о for a Latin o, makes a different name. A name is always shown as it was typed.
- A State's name is refused if it matches another State's. A measure's is refused if it matches another measure's, or "population".
- In the field for groups, Enter and Tab take the group whose name matches what's typed, or else make a new one, even if it's part of another's name. In the empty field they add none. A suggestion is only taken when it's picked with the pointer or the arrow keys, and the list marks only what Enter would take.

### Entering dates and numbers

The treaty holds only what's entered, and an entry that's refused changes nothing.

- Dates run from 1800 to 2999, and counts and periods up to 999. Populations and figures are whole numbers up to 100 billion, and a figure may be 0.
- A date that's typed in the clause takes effect at Enter, or on leaving its field or the page, and one from the calendar takes effect at once. Either is one step for Undo. Emptying the whole field removes the date.
- Once a refused or unfinished date outside a form is left, its field shows the old date, and a notice says why. The page follows "At the close of" as it's typed, and goes back if that's refused.
- In a form, a bad number or named day stays in its field, whatever else is clicked, and the form goes on refusing it. So a blank is only saved on purpose.
- The form for an action has a preview, which says what the action will do before you save it. While a named day is mistyped, the preview describes the ratification without it, and saving is refused.

### Saving and opening

- One treaty is kept in the browser, and "Download" and "Open" keep others in files. The last 200 edits can be undone until you leave the page, or change the treaty in another tab.
- A treaty is refused, whether it's read from a file or from the browser, if it lists a State or an action twice, has more than four routes, or has a date or a number outside its range. It's also refused if it names a day before its ratification, or on a signature or a withdrawal.
- "Open" refuses whatever else the forms would, and says why. That includes two States, groups or measures whose names match, a measure named "population", and any use of a State or a measure that isn't listed. It also refuses a misspelt field.
- A treaty that's already in the browser has its States' names checked only for case and the spaces around them, so that it can still be opened and put right. Until it is, two spellings count as two States or groups.
- If the page can't read what the browser has saved, it offers that as a download, until the next change replaces it.

## How far it's checked

### What's proved

These things are proved for every clause and register, within the limits of the next section.

- **The right States count.** A signature alone never counts or binds, and no State is counted twice. Shares are compared exactly, with only the group's members, blanks as 0, and a total of 0 never met.
- **The triggering day and the general start date follow the rules,** and are found whenever there are any. The trigger's route is open and met on that day, and the trigger is its opening or a ratification of that day that still stands. Each period has exactly its length, and adding a route never delays the start.
- **The days on which a State is bound are exact,** and none is before the treaty takes effect. Once the treaty has a date, so has every State that has ratified and never withdrawn. The basis of a date is true of one of the State's ratifications.
- **Naming a day** never changes the triggering day, the general start date or the days on which another State is bound. With the box unticked, a ratification has the dates and the basis that it would have with no named day.
- **Looking at any day** gives what these rules give with the later actions left out. The warning and its unmet conditions, the lost dates, the opening that's awaited, and the list of States that would complete the conditions are all as described above.
- **The dates in the register are right,** including its lost dates and named days. A meter counts the right States, and is met exactly when its condition is. The timeline's bars cover just the days on which a condition holds, a route is open and met, or a State counts.
- **Names and ids don't clash.** A State's or a measure's name is refused exactly when it's taken, and deleting a measure exactly when a condition uses it. No two actions share an id. A file that opens has no clashing names, and uses no State or measure that isn't listed.

### Where the proofs stop

- They cover calls that return, so it's only tested that the rules never panic.
- They end at the values that a view is given. No claim covers the views, the wording, or desk.stet, which picks the day and how far the timeline looks ahead.
- If a State acts more than once in a day, the claims say whether it counts at the close, but not which withdrawal ends which ratification. Its dates then rest on tests, and that includes a withdrawal that's made good on the same day.
- The claims share a few short helpers with the code, which are only tested. Those say when two names match, whether a State is in a group, which group or measure a condition asks for, whether a measure is listed, what each fraction is, and which days a span covers. Others order and list the actions, and find a State or its first action of a kind.
- The ranges of dates and numbers, and the refusals that apply to a treaty from either a file or the browser, are checked as the page runs. So is the rule that no action is made with a named day that's too early, or on the wrong kind.

### What's only tested

- **A separate day-by-day model** is compared with the rules on generated registers of four States, with every kind of route, condition, period and named day. It checks which event and route are the trigger, which conditions each open route would still lack, a State's status and its dates after several actions in a day, and a meter's blocks. It checks the proved dates, warnings and losses again too.
- **Other generated tests** check each line's description in the register, that naming a day keeps the same trigger, and the room that's left for warnings. They also cover editing the register, matching names, renaming and deleting measures, downloading and opening a treaty, the article's period, and the limits of dates and numbers.
- **Examples** check all that the page draws, words and saves. They include a meter's percentage, margin and blanks, the size of a shortfall, older downloads, the periods of four real treaties, awkward entries in each field, and the tables' searches, which leave out the States' figures and shares. It's also only tested that a basis isn't taken from a repeated or a withdrawn ratification.

`slow/plant-mistakes` plants each mistake of slow/mistakes.txt in a copy of the project, and fails unless a test catches it. The gate doesn't run it, since it takes about half an hour.

## The code

In site/src, rules/ has the rules and their claims, with the longer lemmas in rules/proofs/ and the model in rules/clerk.tests. Beside it, words/ turns the rules into English, chart/ has the timeline's arithmetic, desk.stet holds the open treaty, and views/ draws it. The three forms share views/form_dialog.stet, and the page's tests share views/reading.tests and views/four_states.tests.

The page uses Stet's look, data_table, undo, uploads, icons, dialog, toasts, tabs, menus, tooltips, shortcuts and MultiSelect. It leaves three parts that might have fitted. Sortable isn't needed, since the order of conditions has no effect and the register goes by date. Zoomable enlarges a whole picture and pans it by dragging, which here chooses the day. Panes fill a fixed height, and this page scrolls as one document.
