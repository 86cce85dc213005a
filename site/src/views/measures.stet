// The measures that a share can be of, and the form that adds, renames or deletes one.
import icons { Icon }
import unicode
import widgets/toasts
import ../desk
import ../rules/register { Name }
import ./form_dialog { FormDialog }

// `amends` is the name of the measure that's being changed.
data Draft { amends: Text? = none, name: Name? = none, problem: Text? = none }

var draft = Draft {}

fn open(start: Draft) {
  @draft = start
  form_dialog.open(:measure)
}

fn save() {
  name = Name.of(unicode.trim(@draft.name else "")) else return
  amends = @draft.amends
  desk.change(it => match amends {
    some(before) => it.rename_measure(before, name)
    none => it.add_measure(name)
  }) catch taken {
    @draft.problem = "There is already a measure named “{taken.name}”."
    return
  }

  hint = if amends is none { " Enter each State’s figure in its form, under “States”." } else { "" }
  toasts.show("The measure “{name}” was saved.{hint}", kind: :success)
  form_dialog.close()
}

fn remove() {
  name = copy @draft.amends else return
  desk.change(it => it.remove_measure(name)) catch _ {
    @draft.problem = "A condition uses this measure. Change or remove that condition first."
    return
  }

  toasts.show("The measure and its figures were deleted. Undo brings them back.")
  form_dialog.close()
}

pub view MeasureList() {
  <div class="row measures" tabindex="-1">
    <span>"population"</span>
    for at, name in desk.treaty.measures key at {
      <button
        class="small"
        aria-label="Change the measure {name}"
        on.click={open(Draft { amends: name, name })}
      >
        <span>{name}</span><Icon name={icons.pencil}/>
      </button>
    }
    <button class="small add" on.click={open(Draft {})}>
      <Icon name={icons.plus}/>"Add a measure"
    </button>
  </div>
}

pub view MeasureDialog() {
  <FormDialog
    form={:measure}
    is_amending={@draft.amends is not none}
    problem={@draft.problem}
    on.save={save()}
    on.delete={remove()}
  >
    <label>
      "Name" <input autofocus required value={edit @draft.name} on.input={@draft.problem = none}/>
    </label>
    <small class="muted">"Write it as the article should, such as “tonnage” or “trade”."</small>
  </FormDialog>
}
