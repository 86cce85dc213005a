// The form that records an action, or corrects one. It says what the action will do beforehand.
import widgets/dialog { AlertDialog }
import widgets/toasts
import ../desk
import ../rules/calendar { Day }
import ../rules/effects { Effect }
import ../rules/history { Action, Kind }
import ../rules/register { Entry, Register, StateId }
import ../words/findings

// `amends` is the id of the action that's being corrected.
data Draft { amends: Int? = none, state: Int? = none, kind: Kind = :ratification, day: Day? = none }

var draft = Draft {}
var is_open = false

pub fn open_new(state: StateId? = none) {
  @draft = Draft { state: state.map(id => Int(id)), day: Day.of(desk.position.day) }
  @is_open = true
}

pub fn open_action(id: Int) {
  entry = desk.register.entries().first_where(it => it.action.id == id) else return
  @draft = Draft {
    amends: id,
    state: Int(entry.state),
    kind: entry.action.kind,
    day: entry.action.day,
  }

  @is_open = true
}

// Returns the action's id, or none if the form isn't complete. Another tab may have removed the
// state or the action since it was chosen.
fn Draft.enter_in(self, edit register: Register) -> Int? {
  state = try register.state(StateId(try @state))?.id
  day = try @day
  id = @amends else return register.record(state, @kind, day)
  if register.amend_action(state, Action { id, day, kind: @kind }) { id } else { none }
}

fn preview() -> effects.Line? {
  var register = copy desk.register
  id = try @draft.enter_in(edit register)
  effects.annotate(desk.clause, register).first_where(line => line.entry.action.id == id)
}

fn save(stays_open: Bool) {
  entry = preview()?.entry else return
  filled = copy @draft
  desk.change(it => _ = filled.enter_in(edit it.register))
  if entry.action.day > desk.position.day { desk.look_at(none) }
  toasts.show("{findings.entry(entry)} is in the register.", kind: :success)
  @is_open = stays_open
  @draft.state = none
  if stays_open { Window.focus("acting-state") }
}

fn remove(id: Int) {
  desk.change(it => it.register.remove_action(id))
  toasts.show("The action was deleted. Undo brings it back.")
  @is_open = false
}

task drop_stale_ids {
  restart on desk.outside_changes

  if not @is_open { return }
  if @draft.amends is not none {
    @is_open = false
    toasts.show("Another tab changed the treaty, so this correction was closed.", kind: :warning)
  } else if @draft.state.take() is not none {
    toasts.show("Another tab changed the treaty, so choose the State again.", kind: :warning)
  }
}

pub view ActionDialog() {
  if @is_open {
    title = if @draft.amends is none { "Record an action" } else { "Correct an action" }
    // A plain Dialog would close at a click outside, and lose the entries.
    <AlertDialog aria-label={title} on.close={@is_open = false}>
      <h2>{title}</h2>
      <Form/>
    </AlertDialog>
  }
}

view Form() {
  live effect: Effect? = preview()?.effect

  <form on.submit={save(stays_open: false)}>
    <label>
      "State"
      <select id="acting-state" autofocus required value={edit @draft.state}>
        <option value="">"Choose a State"</option>
        for state in desk.register.states {
          <option value="{Int(state.id)}">{state.profile.name}</option>
        }
      </select>
    </label>
    <div class="segmented" role="group" aria-label="Kind of action">
      for kind in Kind.all {
        <button type="button" aria-pressed={@draft.kind == kind} on.click={@draft.kind = kind}>
          {kind.label}
        </button>
      }
    </div>
    <label>
      "Date of the action"
      <input type="date" required min="1800-01-01" max="2999-12-31" value={edit @draft.day}/>
    </label>
    <p class="alert preview" class.success={@effect is some(:triggers(_))} role="status">
      if @effect is some(known) {
        {findings.effect(known)}
      } else if @draft.day is none {
        "Enter a whole date, in a year from 1800 to 2999."
      } else {
        "Choose a State to see what this would do."
      }
    </p>
    <footer>
      if @draft.amends is some(id) {
        <button type="button" class="danger" on.click={remove(id)}>"Delete"</button>
      } else {
        <button type="button" disabled={@effect is none} on.click={save(stays_open: true)}>
          "Save and add another"
        </button>
      }
      <button type="button" class="ghost end" on.click={@is_open = false}>"Cancel"</button>
      <button class="primary" disabled={@effect is none}>"Save"</button>
    </footer>
  </form>
}
