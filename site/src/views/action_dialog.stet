// The form that records an action, or corrects one. It says what the action will do beforehand.
import editing
import widgets/toasts
import ../desk
import ../rules/calendar { Day }
import ../rules/clause { Clause }
import ../rules/effects { Line }
import ../rules/history { Action, Kind }
import ../rules/register { Entry, Register, StateId }
import ../words/english
import ../words/findings
import ./form_dialog { FormDialog }
import ./named_day_field { NamedDayDraft, NamedDayField }

// `amends` is the id of the action that's being corrected.
data Draft {
  amends: Int? = none,
  state: Int? = none,
  kind: Kind = :ratification,
  day: Day? = none,
  named: NamedDayDraft = NamedDayDraft {},
}

var draft = Draft {}

pub fn open_new(state: StateId? = none) {
  @draft = Draft { state: state.map(id => Int(id)), day: Day.of(desk.position.day) }
  form_dialog.open(:action)
}

pub fn open_action(id: Int) {
  entry = desk.register.entries().first_where(it => it.action.id == id) else return
  @draft = Draft {
    amends: id,
    state: Int(entry.state),
    kind: entry.action.kind,
    day: entry.action.day,
    named: NamedDayDraft { day: editing.Draft.of(entry.action.named_day) },
  }

  form_dialog.open(:action)
}

// While the clause ignores named days, a correction keeps its own, and a new action has none.
fn Draft.day_named(self, clause: Clause) -> Day? {
  is_kept = clause.allows_named_days or @amends is not none
  if @kind == :ratification and is_kept { @named.day.value() } else { none }
}

// The form is refused in just four cases. These three can be seen in the draft, so the preview
// gives them as they arise, and the buttons are disabled. The fourth is a mistyped named day, which
// only its field knows of. So the preview takes that for a blank, and `save` asks the field.
type Refusal = no_day | named_too_soon(Day) | no_state

// Returns the action's id.
fn Draft.enter_in(self, clause: Clause, edit register: Register) -> Int {
  day = @day else fail Refusal.no_day
  named_day = @day_named(clause)
  if named_day is some(named) and named < day { fail Refusal.named_too_soon(named) }
  state = StateId(@state else fail Refusal.no_state)

  // Another tab may have removed the state or the action since it was chosen.
  if register.state(state) is none { fail Refusal.no_state }
  id = @amends else return register.record(state, @kind, day, named_day: named_day)
  corrected = Action { id, day, kind: @kind, named_day }
  if register.amend_action(state, corrected) { id } else { fail Refusal.no_state }
}

fn Refusal.reason(self, clause: Clause) -> Text {
  match self {
    :no_day => "Enter a whole date, in a year {calendar.years}."
    :no_state => "Choose a State to see what this would do."
    :named_too_soon(named) => {
      reason = "The named day, {english.date(named)}, can’t be before the date of the action."
      if clause.allows_named_days { return reason }
      "{reason} To change the named day, first tick “A State may name its own date”."
    }
  }
}

type Preview = accepted(Line) | refused(Refusal)

fn preview() -> Preview {
  var register = copy desk.register
  id = @draft.enter_in(desk.clause, edit register) catch refusal { return :refused(refusal) }
  lines = effects.annotate(desk.clause, register)
  :accepted(lines.first_where(it => it.entry.action.id == id) else panic("each action has a line"))
}

fn choose_kind(kind: Kind) {
  @draft.named.keep_any_mistake()
  @draft.kind = kind
}

fn save(stays_open: Bool) {
  :accepted(Line { entry, .. }) = preview() else return
  if not named_day_field.check_typing() { return }
  filled = copy @draft
  desk.change(it => _ = filled.enter_in(it.clause, edit it.register)) catch _ {
    panic("the preview accepted it")
  }

  if entry.action.day > desk.position.day { desk.look_at(none) }
  toasts.show("{findings.entry(entry)} is in the register.", kind: :success)
  @draft = Draft { kind: @draft.kind, day: @draft.day }
  if stays_open { Window.focus("acting-state") } else { form_dialog.close() }
}

fn remove() {
  id = @draft.amends else return
  desk.change(it => it.register.remove_action(id))
  toasts.show("The action was deleted. Undo brings it back.")
  form_dialog.close()
}

// After another tab's change, the chosen id may be another state's.
fn forget_state() {
  if @draft.state.take() is not none {
    toasts.show("Another tab changed the treaty, so choose the State again.", kind: :warning)
  }
}

pub view ActionDialog() {
  live outcome = preview()

  <FormDialog
    form={:action}
    is_amending={@draft.amends is not none}
    can_save={@outcome is :accepted(_)}
    can_save_another={@outcome is :accepted(_)}
    on.save={save(stays_open: false)}
    on.save_another={save(stays_open: true)}
    on.delete={remove()}
    on.outside_change={forget_state()}
  >
    <label>
      "State"
      <select id="acting-state" autofocus required value={edit @draft.state}>
        <option value="">"Choose a State"</option>
        for state in desk.register.states {
          <option value="{Int(state.id)}">{state.profile.name}</option>
        }
      </select>
    </label>
    <div class="segmented" role="group" aria-label="Kind of action">
      for kind in Kind.all {
        <button type="button" aria-pressed={@draft.kind == kind} on.click={choose_kind(kind)}>
          {kind.label}
        </button>
      }
    </div>
    <label>
      "Date of the action"
      <input
        type="date"
        required
        min={calendar.first_day}
        max={calendar.last_day}
        value={edit @draft.day}
      />
    </label>
    if desk.clause.allows_named_days {
      <NamedDayField draft={edit @draft.named} is_asked_for={@draft.kind == :ratification}/>
    }
    <p
      class="alert preview"
      class.success={@outcome is :accepted(Line { effect: :triggers(_), .. })}
      class.danger={@outcome is :refused(:named_too_soon(_))}
      role="status"
    >
      match @outcome {
        :accepted(line) => "{findings.line(line)}"
        :refused(refusal) => "{refusal.reason(desk.clause)}"
      }
    </p>
  </FormDialog>
}
