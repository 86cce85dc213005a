# Treaty Commencement Clause Builder

A web page for drafting the clause that says when a treaty takes effect, and trying it against a register of invented states. It finds the triggering ratification, the general start date and each latecomer's own date, and shows which single further ratification would complete the conditions.

It's written in Stet, whose pages are experimental, and it has only been tried in Chromium.

    stet run --watch    # serves it on this machine (needs Node 22.15 or later)
    stet prove          # proves the claims
    stet test           # runs the tests
    stet release        # writes the site to site/dist

## Using it

1. **Compose the clause** from the menus. It can ask for a number of states, some or all of a group, a share of the population, or one particular state. The article is drafted below, ready to copy.
2. **Add states, and record** their signatures, ratifications and withdrawals. The form says what an action will do before you save it.
3. **Read the answer** at the top, and each state's dates under "Dates by State".
4. **Drag across the timeline** to see how things stood on any day. Otherwise the page shows the day of the latest action.

"New" has a blank treaty and three examples. One treaty is kept in the browser, and "Download" and "Open" keep others in files. The last 200 edits can be undone until you leave the page.

## The rules that it keeps

These are proved of the functions in site/src/rules, for every clause and register, and for calls that return:

- **A signature alone never counts.** A state counts on a day exactly when it has ratified by then and hasn't withdrawn since. A state that has never ratified is never called bound.
- **No state is counted twice,** however often it ratifies. No two states have the same name, ignoring case and the spaces around it.
- **The conditions hold together on one day,** with shares of the population compared exactly. If the clause says that the date stands, that day is the first in the calendar on which they hold, and it's always found. If it says that the wait starts again, they hold on every day of the wait.
- **No state is bound before the treaty takes effect,** and none has a date while the treaty has none.
- **One more ratification** is said to complete the conditions exactly when all of them would hold with that state added. Every state that doesn't yet count is tried.

These are only tested:

- The length of each period, which is checked against four real treaties, and the ends of months.
- Which ratification is the trigger, and the order of actions within a day.
- That a wait which starts again runs from the earliest day that it can, the days on which a state leaves or rejoins, and that looking back leaves out just the later actions. These are compared with a separate day-by-day model, on generated registers.
- Editing the register, and all that the page draws, words and saves. No claim covers a view, so page tests read back its figures, tables and timeline.

## Where the brief was silent

- Conditions are judged at the close of a day, so a ratification and a withdrawal on one day cancel out. Actions that share a day go in the order that they were entered, and the trigger is the one that makes up the number.
- A state can ratify without signing. A repeated ratification stays in the register, marked as having no effect.
- A state stops counting on the day that it withdraws. If it wasn't yet bound, it never is. If it was, it stays bound through its notice, and isn't on the day that it's released.
- The drafter chooses whether a withdrawal that breaks the conditions during the wait makes it start again. Once in force, the treaty stays in force, however many leave.
- A latecomer is a state that ratifies after the triggering day. Its date is the later of its own and the general one.
- Three months after 30 November is the last day of February.
- The region is every listed state, and populations and groups don't change over time. Percentages are shown rounded down.
- A treaty needs at least one ratification, and "every State" of a group with no members is never met.
- Dates run from 1800 to 2999, counts and periods up to 999, and populations up to 100 billion.

## The code

In site/src, rules/ has the rules and their claims, words/ turns them into English, chart/ has the timeline's arithmetic, desk.stet holds the open treaty, and views/ draws it.

The page uses Stet's look, data_table, undo, uploads, icons, dialog, toasts, tabs, menus, tooltips, shortcuts and MultiSelect. It leaves three parts that might have fitted. Sortable isn't needed, since the order of conditions has no effect and the register goes by date. Zoomable enlarges a whole picture and pans it by dragging, which here chooses the day. Panes fill a fixed height, and this page scrolls as one document.
