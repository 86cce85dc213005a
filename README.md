# Treaty Commencement Clause Builder

A web page for drafting the clause that says when a treaty takes effect, and trying it against a register of invented states. It finds the trigger, the general start date and each latecomer's own date, and shows which single further ratification would complete the conditions.

It's written in Stet, whose pages are experimental, and it has only been tried in Chromium.

    stet run --watch    # serves it on this machine (needs Node 22.15 or later)
    stet prove          # proves the claims
    stet test           # runs the tests
    stet release        # writes the site to site/dist

## Using it

1. **Compose the clause** from the menus. It can ask for a number of states, some or all of a group, a share of the population or of a measure such as tonnage, or one particular state, and it can have fallback routes, or let a state name its own date. The article is drafted below, ready to copy, and speaks of no period if the general wait is "on the same day".
2. **Add states, and record** their signatures, ratifications and withdrawals. The form says what an action will do before you save it.
3. **Read the answer** at the top, and each state's dates under "Dates by State".
4. **Drag across the timeline** to see how things stood on any day. Otherwise the page shows the day of the latest action, and "Today" goes to the real date.

"New" has a blank treaty and four examples. One treaty is kept in the browser, and "Download" and "Open" keep others in files. The last 200 edits can be undone until you leave the page, or change the treaty in another tab.

## Entering things

The treaty holds only what's entered, and an entry that's refused changes nothing.

- **Enter takes the group that's typed, as Tab does:** the one whose name matches, or else a new one, even if it's part of another's name. In the empty field it adds none. A suggestion is taken only when it's picked with the pointer or the arrow keys, and the list marks only what Enter would take.
- **A date in the clause takes effect at Enter, or on leaving its field or the page,** and one from the calendar at once. Either is one step for Undo. Emptying the whole field removes the date.
- **A refused or unfinished date changes nothing.** Once it's left, its field shows the old date, and a notice says why. The page follows "At the close of" as it's typed, and goes back if that's refused.
- **A bad number or named day stays in its field,** whatever else is clicked in the form, and the form goes on refusing it. So a blank is only saved on purpose.
- **While a named day is mistyped,** the preview describes the ratification without it, and saving is refused.

## Routes

A clause has one to four numbered routes, each with its own conditions. Route 1 is always open and can't be removed. Each other starts as a copy of route 1, and may have an opening date. The periods, the earliest date and the lapse rule are shared. A clause with one route never speaks of routes.

- **The conditions are met** on a day when all those of one open route hold at its close. Two routes are never mixed. Start dates, lapses, losses and latecomers go by that, so adding a route never delays the general start date or takes it away. It can still delay one state's own date, since an earlier trigger may make that state a latecomer.
- **The trigger is a route's opening** if ratifications from before the triggering day, still standing at its close, already meet an open route. Otherwise it's that day's first standing ratification to complete an open route. The verdict names the route, and the lowest-numbered in a tie.
- **An opening after the chosen day fixes nothing yet.** While there's no start date, the verdict names the next such route that the states which count already meet. The register and the timeline look ahead to openings, and "Next event" stops at each.
- **One more ratification** offers each state that would complete a route that's open on the chosen day, and gives the others' shortfalls for each open route.
- **There's no warning** if the states bound on the start date meet any route that's open by then. Otherwise its shortfalls are those of the trigger's route.

## Measures

A share can be of the population or of a measure that the drafter adds, such as "tonnage", and of the region or of one group. With a group, only its members count, both among the ratifiers and in the total. Shares are compared exactly, and a share of a total of 0 is never met.

- Measures' names match as states' do, and "population" is taken. One that a condition uses can't be deleted, and deleting another deletes its figures.
- Each state has a whole figure for each measure, from 0 to 100 billion. A blank counts as 0, and a meter says how many of the figures in its total are blank.
- "Open" refuses what the forms would.

## Named days

The clause has a tick box, "A State may name its own date", which starts unticked, in older treaties too. While it's ticked, the article has a last paragraph that allows this, and the form for a ratification has an optional "Named day". Unticking it keeps the named days, but ignores them.

- **The named day becomes the state's own date,** whether that's sooner or later than it would otherwise have had, and any ratifier may name one. Its basis is "Named by the State". Withdrawals, the warning, the timeline and "Next event" treat it as any other state's date.
- **No state is bound before the treaty takes effect,** so one that names a day before the general start date has that date instead. Its basis is then "Named by the State, held to the general date", and only "Dates by State" says so.
- **The state still counts from the day that it ratifies.** Naming a day never changes the trigger, the general start date or another state's dates.
- **It can be the day of the ratification, but no earlier.** The form and "Open" refuse an earlier one, and "Open" refuses one on a signature or a withdrawal. Correcting a ratification to either of those drops its named day.
- **That holds while the box is unticked too.** The form then refuses to move a ratification past the day that it names, and says to tick the box to change that day. Correcting it to another kind drops the hidden day without a warning.
- **The register and the form's preview** end with "It names 10 May 2026." A repeated ratification still has no effect, and its line leaves out any day that it names.

## Holes in a clause

The page follows the article that it drafts, even where that leaves a hole. The owner has settled these three:

- **A treaty can enter into force with no parties.** If the date stands, it does so even when every state has withdrawn during the wait.
- **A treaty whose wait starts again can enter into force with fewer parties than its clause asks for.** A state that ratifies during the wait keeps the conditions met, but is a latecomer whose own date may come later.
- **A withdrawal that's made good on the same day costs a state its date,** if it wasn't yet bound. It never stops counting, but its new ratification makes it a latecomer, which waits unless it names a day.

A drafter tries a clause to find such holes, so the page points them out:

- **The verdict warns of a start with too few states.** It takes the states that are or will be bound on the general start date, going by the actions up to the chosen day, and including any that have given notice. It warns if there are none, or else lists what they fall short by, in the clause's order.
- **A start date is lost** on a day that has none when the day before had one, which can only happen if the wait starts again. Each withdrawal of that day that takes a ratification back says so, in the register and in the form, even once a new date is fixed. While the chosen day has no date, the verdict says that the conditions are no longer met, and gives the latest loss.

So that these don't move the timeline during a drag, the verdict leaves room for them on the other days too. That's a blank band, in a treaty whose withdrawals during a wait, or whose named days, could bring a warning.

## The rules that it keeps

### Proved

These hold for every clause and register, within the limits under "Where the proofs stop":

- **A signature alone never counts.** A state counts on a day exactly when it has ratified by then and hasn't withdrawn since. A state that has never ratified is never called bound.
- **No state is counted twice,** however often it ratifies. No two states have the same name, ignoring case and the spaces around it. A new or changed name is refused exactly when it matches another state's. What counts as a match is only tested, and is described below.
- **No two actions share an id,** which would make a save unreadable.
- **A measure's name** is refused exactly when it matches another measure's, or "population". Deleting one is refused exactly when a condition of some route uses it.
- **A file that opens** has no two states, groups or measures whose names match, and no measure named "population". No route names a state or a measure that isn't listed, and no state has a figure for such a measure.
- **A share is compared exactly.** A state outside its group adds nothing to the ratifiers or to the total, and nor does a blank. A share of a total of 0 is never met.
- **The conditions hold together on one day,** which means all those of one route that's open that day. If the clause says that the date stands, that day is the first on which they hold. If it says that the wait starts again, it's the first from which they hold on every day of the wait. Either way, if there is such a day, it's found.
- **The trigger's route** is open and met on that day. Either it opens that day and its opening is the trigger, or the trigger is a ratification in the register, made on that day by the state that's named, and that state still counts at the day's close.
- **Adding a route** never delays the general start date or takes it away.
- **The general start date** is the end of the wait, or the clause's earliest date if that's later. Each period has exactly its length in days or months.
- **No state is bound before the treaty takes effect,** and none has a date while the treaty has none.
- **The days on which a state is bound are exact.** They run from the general date, or from its own if that's later, until its notice runs out. Its own date is the day that it names, if the clause allows that, and otherwise a latecomer's. If it withdraws before it's bound, it never is. Once the treaty has a date, so has every state that has ratified and never withdrawn, reckoned from its first ratification.
- **The basis of a state's date** is true of one of its ratifications that gives that date. That it isn't taken from a repeated or a withdrawn one is only tested.
- **Naming a day** never changes the triggering day, the general start date or the days on which another state is bound. That the trigger is still the same action, by the same route, is only tested.
- **With the box unticked,** a ratification has the dates and the basis that it would have with no named day, and the register tells of no named day. With it ticked, each line gives the day that its action names, unless the line is marked as a repeat.
- **One more ratification** is said to complete the conditions exactly when all those of a route that's open that day would hold with that state added. Every state that doesn't yet count is tried.
- **The opening that the verdict awaits** is the next one whose route is already met by the states that count. In a tie, it's the lowest-numbered route's.
- **The warning** is given exactly when there's a start date and the states bound on it are none, or meet no route that's open by then. It says which of those it is, and has just the unmet conditions of the trigger's route, in their order.
- **A start date is said to be lost** exactly when a day has none and the day before had one. A date that has come is never lost. While there's no start date, the verdict has the latest loss. In the register, only a withdrawal on the day of a loss tells of it, with the right date, and each one that takes a ratification back that day does.
- **Looking at any day** gives what these rules give with the later actions left out, and a route that opens later fixes no date yet. That goes for the verdict, "Dates by State" and "One more ratification". The verdict never has the conditions unmet on a day from 1800 to 2999 on which they hold.
- **A meter** counts the right states for its day, and is met exactly when its condition is. Its percentage, and how much it lacks or has to spare, are only tested.
- **The timeline's bars** cover just the days on which a condition holds, a whole route is open and met, or a state counts.
- **The dates in the register are right.** Each is the treaty's start date going by the whole register, that ratification's own date, or the end of that notice. A state that's "released" isn't bound that day. One that a new ratification keeps bound has no break before that takes effect, and a latecomer wasn't bound the day before its date. That each line gets the right description, such as "No effect", is only tested.

### Where the proofs stop

- They cover calls that return. That the rules never panic is only tested.
- They end at the values that a view is given. No claim covers desk.stet, which picks the day and how far the timeline looks ahead, or the views, or the wording.
- If a state acts more than once in a day, the claims say whether it counts at the day's close, but not which withdrawal ends which ratification. Its dates then rest on tests. That includes a withdrawal that's made good on the same day: it's only tested that this costs a state its date.
- The claims share a few short helpers with the code, which are only tested: when two names match, whether a state is in a group, which group or measure a condition asks for, whether a measure is listed, what each fraction is, which days a span covers, the order of actions and the list of them all, and finding a state or its first action of a kind.
- Two names match if they differ only in case, spacing, characters that don't show, or the style of an apostrophe (' ‘ ’ ʼ) or a dash (- ‐ ‑ – —). A name is still shown as it was typed. Names that differ by a letter of another alphabet, such as a Cyrillic о for a Latin o, don't match.
- A treaty that's already in the browser has its states' names checked only for case and the spaces around them, so that it can still be opened and put right. Until it is, two spellings count as two states or groups.

### Only tested

- **Against a separate day-by-day model,** on generated registers of four states, with up to four routes, named days and every kind of condition and period, across a year's end and a leap day: whether the trigger is an opening or which of one day's ratifications, which route is named when several are met, which conditions each open route would still lack, a state's dates when it acts more than once in a day, which label its status gets beyond bound or not, and a meter's blocks. The model checks the proved dates, warnings and losses again too.
- **Against the position,** on the same registers: that the register lists every action in order, marks the trigger if it's an action, accounts for each date in the table, tells of each lost date, and says rightly which actions had no effect. Also that no day's warning lacks more than the verdict leaves room for.
- **Against the same register with named days left out:** that one state's named days change no day's trigger, lost date or other states' standing, and that with the box unticked they change no verdict, warning, status, effect or event.
- **Against a plain list:** editing the register, the order of actions within a day, and reading back a save.
- **On other generated input:** that a name matches however it's spaced or cased and whichever apostrophes and dashes it has, that a downloaded treaty opens as it was and a misspelt field is refused, that renaming a measure changes nothing else and deleting one leaves no figure, and that nothing panics at the limits of dates, periods and populations.
- **On generated clauses:** that the article speaks of a period just when there's a general wait.
- **Through each field, with lists of awkward entries:** that a group is only what's typed or picked, that a refused date, number or named day changes nothing, and that each table's search finds what its cells say, apart from the States' figures and shares.
- **By examples:** all that the page draws, words and saves, what a state would fall short by, how many figures are blank, that a download from before routes and measures has the same answer and article and opens with the box unticked, and the periods of four real treaties. `slow/plant-mistakes` plants each mistake of slow/mistakes.txt in a copy of the project, and fails unless a test catches it. The gate doesn't run it, since it takes about half an hour.

### Checked as it runs

A treaty that's read from a file or from the browser is refused if it lists a state or an action twice, has more than four routes, or names a day before its ratification or on another kind of action. The page says why a file was refused, and offers a save that it can't read as a download, until the next change replaces it. No action can be made with such a named day either. Dates and numbers are refused outside their ranges, whether they're typed or read.

## Where the brief was silent

The owner has confirmed that conditions are judged at the close of a day, that a state which withdraws before it's bound never is, that the date stands by default, and that the page opens on the latest action's day.

- Conditions are judged at the close of a day, so a ratification that's withdrawn later that day never counts, and the register says that the ratification never took effect. Actions that share a day go in the order that they were entered, and the trigger is the one that makes up the number.
- A state can ratify without signing. A repeated ratification stays in the register, marked as having no effect.
- A state stops counting on the day that it withdraws. If it wasn't yet bound, it never is. If it was, it stays bound through its notice, and isn't on the day that it's released. If a new ratification takes effect by that day, it's never released. The register says so of both actions, and doesn't call the state a latecomer.
- The drafter chooses whether a withdrawal that breaks the conditions during the wait makes it start again. Once in force, the treaty stays in force, however many leave.
- A latecomer is a state that ratifies after the triggering day. Its date is the later of its own and the general one. One that names a day is still called a latecomer in the register.
- Three months after 30 November is the last day of February.
- The region is every listed state, and populations, figures and groups don't change over time. Percentages are shown rounded down.
- Removing a route renumbers those after it. "Next event" stops at every opening, even one that changes nothing.
- A treaty needs at least one ratification, by any route, and "every State" of a group with no members is never met.
- Dates run from 1800 to 2999, counts and periods up to 999, and populations and figures up to 100 billion.

## The code

In site/src, rules/ has the rules and their claims, with the longer lemmas in rules/proofs/ and the model in rules/clerk.tests. Beside it, words/ turns the rules into English, chart/ has the timeline's arithmetic, desk.stet holds the open treaty, and views/ draws it.

The page uses Stet's look, data_table, undo, uploads, icons, dialog, toasts, tabs, menus, tooltips, shortcuts and MultiSelect. It leaves three parts that might have fitted. Sortable isn't needed, since the order of conditions has no effect and the register goes by date. Zoomable enlarges a whole picture and pans it by dragging, which here chooses the day. Panes fill a fixed height, and this page scrolls as one document.
