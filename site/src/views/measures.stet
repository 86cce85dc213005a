// The measures that a share can be of, and the form that adds, renames or deletes one.
import icons { Icon }
import unicode
import widgets/dialog { AlertDialog }
import widgets/toasts
import ../desk
import ../rules/register { Name }

// `amends` is the name of the measure that's being changed.
data Draft { amends: Text? = none, name: Name? = none }

var draft = Draft {}
var problem: Text? = none
var is_open = false

fn open(start: Draft) { (@draft, @problem, @is_open) = (start, none, true) }

fn save() {
  name = Name.of(unicode.trim(@draft.name else "")) else return
  amends = @draft.amends
  desk.change(it => match amends {
    some(before) => it.rename_measure(before, name)
    none => it.add_measure(name)
  }) catch taken {
    @problem = "There is already a measure named “{taken.name}”."
    return
  }

  hint = if amends is none { " Enter each State’s figure in its form, under “States”." } else { "" }
  toasts.show("The measure “{name}” was saved.{hint}", kind: :success)
  @is_open = false
}

fn remove(name: Text) {
  desk.change(it => it.remove_measure(name)) catch _ {
    @problem = "A condition uses this measure. Change or remove that condition first."
    return
  }

  toasts.show("The measure and its figures were deleted. Undo brings them back.")
  @is_open = false
}

task close_if_stale {
  restart on desk.outside_changes

  if @is_open and @draft.amends is not none {
    @is_open = false
    toasts.show(
      "Another tab changed the treaty, so this measure’s form was closed.",
      kind: :warning,
    )
  }
}

pub view MeasureList() {
  <div class="row measures" tabindex="-1">
    <span>"population"</span>
    for at, name in desk.treaty.measures key at {
      <button
        class="small"
        aria-label="Change the measure {name}"
        on.click={open(Draft { amends: name, name })}
      >
        <span>{name}</span><Icon name={icons.pencil}/>
      </button>
    }
    <button class="small add" on.click={open(Draft {})}>
      <Icon name={icons.plus}/>"Add a measure"
    </button>
  </div>
}

pub view MeasureDialog() {
  if @is_open {
    title = if @draft.amends is none { "Add a measure" } else { "Change a measure" }
    // A plain Dialog would close at a click outside, and lose the name.
    <AlertDialog aria-label={title} on.close={@is_open = false}>
      <h2>{title}</h2>
      <Form/>
    </AlertDialog>
  }
}

view Form() {
  <form on.submit={save()}>
    <label>
      "Name" <input autofocus required value={edit @draft.name} on.input={@problem = none}/>
    </label>
    <small class="muted">"Write it as the article should, such as “tonnage” or “trade”."</small>
    if @problem is some(message) { <p class="alert danger" role="alert">{message}</p> }
    <footer>
      if @draft.amends is some(name) {
        <button type="button" class="danger" on.click={remove(name)}>"Delete"</button>
      }
      <button type="button" class="ghost end" on.click={@is_open = false}>"Cancel"</button>
      <button class="primary">"Save"</button>
    </footer>
  </form>
}
