# Mistakes for plant-mistakes. Each has its file and title, the right code, and then the wrong code.
# A line after those names the tests to try first, if they aren't the file's own.

# These are in the figures that were found to be unchecked when the page was first built.

views/dates_table.stet: the table ignores the chosen day
- desk.position.standings.map
+ desk.latest.standings.map

views/dates_table.stet: the columns always have the last term
- standing.terms.first_where(it => it.span.covers(day)) else
+ standing.terms.last_where(it => it.span.from > day) else

words/findings.stet: a named state's meter reads the wrong way
- { "ratified" } else { "missing" }
+ { "missing" } else { "ratified" }
? views/meters.tests

words/findings.stet: a shortfall doesn't name the state
- Shortfall { condition: tally.condition, progress: tally.progress }
+ Shortfall { condition: if tally.condition is :named_state(_) { :states(1) } else { tally.condition }, progress: tally.progress }
? views/meters.tests

views/timeline.stet: the lanes stop at the chosen day
- desk.outlook.standings.sorted_by
+ desk.position.standings.sorted_by

# These are in the rest of what's drawn and worded.

desk.stet: the latest position is the first day's
- @register.days().last()
+ @register.days().first()
? views/day_picker.tests

desk.stet: looking back uses another clause
-   Position(@clause, @register, day)
+   Position(Treaty.blank().clause, @register, day)
? views/day_picker.tests

views/verdict.stet: the seal goes by the latest day
- is_in_force(desk.position.commencement, desk.position.day)
+ is_in_force(desk.position.commencement, desk.latest.day)
? views/day_picker.tests

views/verdict.stet: a state that's leaving isn't counted as bound
- it.status.is_bound()
+ it.status == :party
? views/day_picker.tests

views/verdict.stet: a state that has only ratified is said to have a date
- it.status == :waiting
+ it.status is :waiting | :ratified
? app.tests

views/meters.stet: the meters show the trigger's count before it has happened
- desk.position.commencement?.met_on
+ desk.latest.commencement?.met_on

views/meters.stet: an earlier day is labelled as the trigger
- if desk.position.commencement?.trigger is not none
+ if desk.latest.commencement?.trigger is not none

views/meters.stet: a threshold that can't be met is off the meter
- max(tally.most, tally.progress.need)
+ tally.most

views/one_more.stet: two candidates are called the only one
- 1 => "Only this one
+ 1..=9 => "Only this one

views/one_more.stet: the only candidate is called one of several
- 1 => "Only this one
+ 99 => "Only this one

views/one_more.stet: hindsight names nobody, when nobody would have done
- if @names.is_empty() {
+ if @names.size > 99 {

views/dates_table.stet: a state that ratified again shows its first ratification
- consents().last()
+ consents().first()

views/register_table.stet: the wrong lines are marked as the trigger
- line.effect is :triggers(_)
+ line.effect is :joins(_)

views/timeline.stet: the conditions' bars stop at the chosen day
- runs_of(route, desk.register)
+ runs_of(route, desk.register.up_to(desk.position.day))

views/timeline.stet: the treaty's line is at the trigger
- @axis.percent(commencement.start)
+ @axis.percent(commencement.met_on)

views/timeline.stet: an action's mark is off its day
- @axis.percent(action.day)
+ 100.0 - @axis.percent(action.day)

views/timeline.stet: a tick is off its day
- @axis.percent(tick.day)
+ 100.0 - @axis.percent(tick.day)

views/scrubber.stet: the line stays at the latest day
- axis.percent(desk.position.day)
+ axis.percent(desk.latest.day)
? views/timeline.tests

views/builder.stet: the notice's menu starts from the general wait
- period={desk.clause.withdrawal_notice}
+ period={desk.clause.wait}

words/findings.stet: "more than" is worded as "at least"
- "over {phrases.portion(portion)}
+ "{phrases.portion(portion)}
? views/meters.tests

words/findings.stet: every state of a group is worded as any
- "every {group} State"
+ "any {group} State"
? views/meters.tests

words/findings.stet: an empty withdrawal is said to take something back
- "No effect: there is no ratification to withdraw."
+ effect(:takes_back)
? views/register_table.tests

words/findings.stet: a ratification that never took effect is said to count
- "Withdrawn before it took effect."
+ effect(:counts)
? views/register_table.tests

words/findings.stet: a ratification that counts is said to have no effect
- "Counts toward the conditions."
+ effect(:already_counted)
? views/register_table.tests

words/findings.stet: a withdrawal is said to have no effect
- "Takes the ratification back before it has taken effect."
+ effect(:nothing_to_withdraw)
? views/register_table.tests

words/article.stet: the article always says that the wait starts again
- lapse(clause.on_lapse,
+ lapse(:wait_restarts,

views/verdict.stet: the warning goes by the latest day
- desk.position.warning
+ desk.latest.warning

views/verdict.stet: the lost date that's given is the last in the register
- desk.position.loss.map(findings.loss)
+ desk.latest.loss.map(findings.loss)

views/verdict.stet: no room is left for a lost date
- live lost = @losses.map(findings.loss)
+ live lost = List<Text>()

words/findings.stet: a lost date is swapped with the day that it was lost
- {date(value.start)} was lost on {date(value.day)}
+ {date(value.day)} was lost on {date(value.start)}
? views/verdict.tests

# These are in routes and measures.

views/timeline.stet: the states' lanes don't look ahead to an opening
- desk.outlook.standings.sorted_by
+ desk.latest.standings.sorted_by

views/timeline.stet: an opening's mark is off its day
- @axis.percent(day)
+ 100.0 - @axis.percent(day)

views/meters.stet: every route marks the trigger's block
- if @commencement?.route == at {
+ if at < 9 {

views/one_more.stet: one hopeless route makes the clause hopeless
- desk.clause.routes().any(
+ desk.clause.routes().all(

views/verdict.stet: an opening on the chosen day is still to come
- opening.day > desk.position.day
+ opening.day >= desk.position.day
? views/routes.tests

rules/clause.stet: the last route is always the one that's removed
- fallbacks.remove(route - 1)
+ fallbacks.pop()
? views/route_list.tests

views/state_dialog.stet: a figure that doesn't read is saved as a blank
- and not it.figure.text().is_blank()
+ and it.figure.text() == "?"
? views/refusals.tests

rules/commencement.stet: a ratification that stood from before is the trigger, and not the opening
- return (route, none)
+ return (route, roll[size - 1].0.entry(roll[size - 1].1))

rules/prospects.stet: of two routes that open together, the higher is awaited
- found.day <= opens
+ found.day < opens
? rules/position.tests

rules/prospects.stet: a shortfall is given under another route's number
- Gap { route: at,
+ Gap { route: found.size,

views/warning_room.stet: no room is left for a warning by a fallback route
- routes: [routes[found.route]]
+ routes: [routes[0]]

rules/condition.stet: a meter counts the blanks outside its group
- portion.takes_in(state) and not
+ not
? views/measures.tests

rules/clause.stet: a measure is only renamed in route 1
- rename_in(edit route.conditions, from, to)
+ rename_in(edit route.conditions, to, to)
? rules/treaty.tests

# These are in named days.

rules/terms.stet: a named day binds a state before the treaty starts
- (:named_too_soon, commencement.start)
+ (:named_too_soon, named)
? rules/position.tests

rules/clause.stet: a named day counts with the box unticked
- if @allows_named_days { action.named_day } else { none }
+ action.named_day
? rules/position.tests

views/warning_room.stet: no room is left for a warning that a named day brings
- and named > wait.start
+ and named < wait.start

views/action_dialog.stet: a ratification can't name its own day
- and named < day
+ and named <= day
? views/refusals.tests

views/action_dialog.stet: a correction with the box unticked loses the named day
- clause.allows_named_days or @amends is not none
+ clause.allows_named_days
? views/refusals.tests

views/named_day_field.stet: a named day that doesn't read is saved as a blank
- "#named-day:invalid"
+ "#other:invalid"
? views/refusals.tests

views/action_dialog.stet: a named day is carried over to the next state
- Draft { kind: @draft.kind, day: @draft.day }
+ Draft { ..@draft, state: none }
? views/named_days.tests

# These are in the parts of the rules that no claim covers.

rules/spelling.stet: a no-break hyphen is a dash of its own
- '\u{2010}' | '\u{2011}'
+ '\u{2010}'

views/warning_room.stet: no room is left for a warning during a wait that's later lost
- until: loss.day
+ until: loss.met_on

rules/history.stet: a corrected action goes to the end of its day
- @actions.sort_by(it => it.order())
+ @actions.sort_by(it => it.day)
? rules/register.tests

rules/position.stet: a signature hides a withdrawal
- if state.history.first(:ratification) is not none {
+ if state.history.first(:ratification) is not none and state.history.first(:signature) is none {

rules/effects.stet: a ratification on the triggering day is a latecomer's
- consent.ratification.day <= found.met_on
+ consent.ratification.day < found.met_on

rules/tally.stet: a meter leaves out the blocks of weight one
- part.weight > 0
+ part.weight > 1
? rules/agreement.tests

rules/condition.stet: three quarters is three fifths
- | 3              | 4
+ | 3              | 5
? rules/agreement.tests

rules/register.stet: a day's lines are listed by state
- all.sorted_by(entry => entry.action.order())
+ all.sorted_by(entry => entry.action.day)

# These would save something that nobody entered, or misword or lose what was.

views/groups_field.stet: Enter takes the first suggestion
- [@as_typed] + @suggested.map(option)
+ @suggested.map(option) + [@as_typed]

views/groups_field.stet: Enter takes a suggestion once the typed group is a chip
- Option { value: "", label
+ Option { value: if @groups.chips.has(@groups.typed) { @groups.typed } else { "" }, label

views/date_field.stet: a date is taken while it's being typed
- not opens_calendar(pressed.key)
+ pressed.key == "Backspace"

views/date_field.stet: an unfinished date stays in a field that had none
- and not field.validity.bad_input { return }
+ { return }

views/day_picker.stet: a day that's being typed becomes the chosen one
- desk.glance_at(value)
+ if value is not none { desk.look_at(value) } else { desk.glance_at(none) }
? views/date_field.tests

views/named_day_field.stet: a change of kind loses a bad named day
- @keeps_field = true
+ @keeps_field = false
? views/refusals.tests

words/article.stet: the article's period goes by the latecomer's wait
- clause.wait.reckoning != :same_day
+ clause.latecomer_wait.reckoning != :same_day

views/dates_table.stet: the search only reads a state's first note
- notes.join(" ")
+ notes.first() else ""
? views/records.tests

# These are in what the forms share, and in where the routes are kept.

views/form_dialog.stet: another tab's earlier change closes a form as it opens
- changes_before_opening = desk.outside_changes
+ changes_before_opening = 0

views/form_dialog.stet: a new action keeps its state after another tab's change
- on.outside_change()
+ if form != :action { on.outside_change() }

rules/clause.stet: an opening date always goes to route 2
- @fallbacks[route - 1].opens
+ @fallbacks[0].opens
? views/route_list.tests
