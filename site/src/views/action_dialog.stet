// The form that records an action, or corrects one. It says what the action will do beforehand.
import editing
import widgets/toasts
import ../desk
import ../rules/calendar { Day }
import ../rules/clause { Clause }
import ../rules/effects { Line }
import ../rules/history { Action, Kind }
import ../rules/register { Entry, Register, StateId }
import ../words/english
import ../words/findings
import ./form_dialog { FormDialog }

// `amends` is the id of the action that's being corrected. A field that's tied to an
// `editing.Draft` keeps an entry that doesn't read, where any other is emptied by the next click.
data Draft {
  amends: Int? = none,
  state: Int? = none,
  kind: Kind = :ratification,
  day: Day? = none,
  named_day: editing.Draft<Day?> = editing.Draft<Day?>.blank(),
  hides_bad_day: Bool = false,
}

var draft = Draft {}

pub fn open_new(state: StateId? = none) {
  @draft = Draft { state: state.map(id => Int(id)), day: Day.of(desk.position.day) }
  form_dialog.open(:action)
}

pub fn open_action(id: Int) {
  entry = desk.register.entries().first_where(it => it.action.id == id) else return
  @draft = Draft {
    amends: id,
    state: Int(entry.state),
    kind: entry.action.kind,
    day: entry.action.day,
    named_day: editing.Draft.of(entry.action.named_day),
  }

  form_dialog.open(:action)
}

// While the clause ignores named days, a correction keeps its own, and a new action has none.
fn Draft.day_named(self, clause: Clause) -> Day? {
  is_kept = clause.allows_named_days or @amends is not none
  if @kind == :ratification and is_kept { @named_day.value() } else { none }
}

fn Draft.refusal(self, clause: Clause) -> Text? {
  named = try @day_named(clause)
  if named >= try @day { return none }
  reason = "The named day, {english.date(named)}, can’t be before the date of the action."
  if clause.allows_named_days { return reason }
  "{reason} To change the named day, first tick “A State may name its own date”."
}

// Returns the action's id, or none if the form isn't complete or is refused. Another tab may have
// removed the state or the action since it was chosen.
fn Draft.enter_in(self, clause: Clause, edit register: Register) -> Int? {
  state = try register.state(StateId(try @state))?.id
  day = try @day
  if @refusal(clause) is not none { return none }
  named_day = @day_named(clause)
  id = @amends else return register.record(state, @kind, day, named_day: named_day)
  if register.amend_action(state, Action { id, day, kind: @kind, named_day }) { id } else { none }
}

fn preview() -> Line? {
  var register = copy desk.register
  id = try @draft.enter_in(desk.clause, edit register)
  effects.annotate(desk.clause, register).first_where(line => line.entry.action.id == id)
}

fn has_bad_named_day() -> Bool { not Window.find("#named-day:invalid", "id").is_empty() }

// Only its field can hold a date that's unfinished, so that's hidden and not removed.
fn choose_kind(kind: Kind) {
  if has_bad_named_day() { @draft.hides_bad_day = true }
  @draft.kind = kind
}

fn save(stays_open: Bool) {
  entry = preview()?.entry else return

  // A named day that doesn't read would pass as a blank. Only "Save" has the browser refuse it.
  if stays_open and has_bad_named_day() {
    Window.click_match("dialog .primary", 0)
    return
  }

  filled = copy @draft
  desk.change(it => _ = filled.enter_in(it.clause, edit it.register))
  if entry.action.day > desk.position.day { desk.look_at(none) }
  toasts.show("{findings.entry(entry)} is in the register.", kind: :success)
  @draft = Draft { kind: @draft.kind, day: @draft.day }
  if stays_open { Window.focus("acting-state") } else { form_dialog.close() }
}

fn remove() {
  id = @draft.amends else return
  desk.change(it => it.register.remove_action(id))
  toasts.show("The action was deleted. Undo brings it back.")
  form_dialog.close()
}

// After another tab's change, the chosen id may be another state's.
fn forget_state() {
  if @draft.state.take() is not none {
    toasts.show("Another tab changed the treaty, so choose the State again.", kind: :warning)
  }
}

pub view ActionDialog() {
  live line = preview()
  live refusal = @draft.refusal(desk.clause)

  <FormDialog
    form={:action}
    is_amending={@draft.amends is not none}
    can_save={@line is not none}
    can_save_another={@line is not none}
    on.save={save(stays_open: false)}
    on.save_another={save(stays_open: true)}
    on.delete={remove()}
    on.outside_change={forget_state()}
  >
    <label>
      "State"
      <select id="acting-state" autofocus required value={edit @draft.state}>
        <option value="">"Choose a State"</option>
        for state in desk.register.states {
          <option value="{Int(state.id)}">{state.profile.name}</option>
        }
      </select>
    </label>
    <div class="segmented" role="group" aria-label="Kind of action">
      for kind in Kind.all {
        <button type="button" aria-pressed={@draft.kind == kind} on.click={choose_kind(kind)}>
          {kind.label}
        </button>
      }
    </div>
    <label>
      "Date of the action"
      <input
        type="date"
        required
        min={calendar.first_day}
        max={calendar.last_day}
        value={edit @draft.day}
      />
    </label>
    if desk.clause.allows_named_days and (@draft.kind == :ratification or @draft.hides_bad_day) {
      <div class="stack naming" hidden={@draft.kind != :ratification}>
        <label for="named-day">"Named day"</label>
        <input
          id="named-day"
          type="date"
          min={calendar.first_day}
          max={calendar.last_day}
          disabled={@draft.kind != :ratification}
          value={edit @draft.named_day}
        />
        <small class="muted">
          "Optional. The day from which the State says that it will be bound."
        </small>
      </div>
    }
    <p
      class="alert preview"
      class.success={@line?.effect is some(:triggers(_))}
      class.danger={@refusal is not none}
      role="status"
    >
      if @line is some(known) {
        {findings.line(known)}
      } else if @refusal is some(reason) {
        "{reason}"
      } else if @draft.day is none {
        "Enter a whole date, in a year {calendar.years}."
      } else {
        "Choose a State to see what this would do."
      }
    </p>
  </FormDialog>
}
