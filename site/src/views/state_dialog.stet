// The form that adds a state to the region, or changes one.
import editing
import unicode
import widgets/toasts
import ../desk
import ../rules/register { Figure, Name, Population, Profile, StateId }
import ./form_dialog { FormDialog }
import ./groups_field { GroupsDraft, GroupsField }

// A field that's tied to an `editing.Draft` keeps text that doesn't read as a number. Any other is
// emptied by the next click, and would then pass as a blank.
data FigureDraft { measure: Text, figure: editing.Draft<Figure?> }

data Draft {
  amends: StateId? = none,
  name: Name? = none,
  population: editing.Draft<Population> = editing.Draft<Population>.blank(),
  groups: GroupsDraft = GroupsDraft {},
  figures: List<FigureDraft>,
  problem: Text? = none,
}

var draft = Draft { figures: [] }

fn open(start: Draft) {
  @draft = start
  form_dialog.open(:state)
}

// Gives each of the treaty's measures a field.
fn fields_for(figures: Map<Text, Figure>) -> List<FigureDraft> {
  desk.treaty.measures.map(measure => FigureDraft {
    measure,
    figure: editing.Draft.of(figures.get(measure)),
  })
}

fn Draft.entered_figures(self) -> Map<Text, Figure> {
  var entered = Map<Text, Figure>()
  for field in @figures {
    if field.figure.value() is some(figure) { entered[field.measure] = figure }
  }

  entered
}

fn Draft.refusal(self) -> Text? {
  if @population.value() is none {
    return "The number of people has to be a whole number from 1 to 100 billion."
  }

  unread =
    try @figures.first_where(it => it.figure.value() is none and not it.figure.text().is_blank())
  "The figure for {unread.measure} has to be a whole number from 0 to 100 billion, or a blank."
}

pub fn open_new() { open(Draft { figures: fields_for(Map()) }) }

pub fn open_state(id: StateId) {
  listed = desk.register.state(id)?.profile else return
  open(Draft {
    amends: id,
    name: listed.name,
    population: editing.Draft.of(listed.population),
    // A file may have a blank group.
    groups: GroupsDraft { chips: listed.groups.filter(group => not group.is_blank()) },
    figures: fields_for(listed.figures),
  })
}

fn filled_in() -> Profile? {
  Profile {
    name: try Name.of(unicode.trim(try @draft.name)),
    population: try @draft.population.value(),
    groups: @draft.groups.entered(),
    figures: @draft.entered_figures(),
  }
}

fn save(stays_open: Bool) {
  @draft.problem = @draft.refusal()
  if @draft.problem is not none { return }
  profile = filled_in() else return
  amends = @draft.amends
  desk.change(it => match amends {
    some(id) => it.register.amend_state(id, profile)
    none => _ = it.register.add_state(profile)
  }) catch taken {
    @draft.problem = "{taken.name} is already listed, and no State may be counted twice."
    return
  }

  toasts.show("{profile.name} was saved.", kind: :success)
  if stays_open {
    open_new()
    Window.focus("state-name")
  } else {
    form_dialog.close()
  }
}

fn remove() {
  id = @draft.amends else return
  if desk.clause.all_conditions().has(:named_state(id)) {
    @draft.problem = "The clause names this State. Remove that condition first."
    return
  }

  desk.change(it => it.register.remove_state(id))
  toasts.show("The State and its actions were deleted. Undo brings them back.")
  form_dialog.close()
}

// Another tab may have added, renamed or deleted a measure. The other fields keep what's typed.
fn match_fields_to_measures() {
  @draft.figures = fields_for(Map())
    .map(blank => @draft.figures.first_where(it => it.measure == blank.measure) else blank)
}

pub view StateDialog() {
  <FormDialog
    form={:state}
    is_amending={@draft.amends is not none}
    problem={@draft.problem}
    can_save_another={filled_in() is not none}
    on.save={save(stays_open: false)}
    on.save_another={save(stays_open: true)}
    on.delete={remove()}
    on.outside_change={match_fields_to_measures()}
  >
    <label>
      "Name"
      <input
        id="state-name"
        autofocus
        required
        value={edit @draft.name}
        on.input={@draft.problem = none}
      />
    </label>
    <label>
      "Number of people"
      <input
        inputmode="numeric"
        required
        value={edit @draft.population}
        on.input={@draft.problem = none}
      />
    </label>
    for at, field in @draft.figures key at {
      <label>
        "Figure for {field.measure}"
        <input
          inputmode="numeric"
          placeholder="A blank counts as 0"
          value={edit @draft.figures[at].figure}
          on.input={@draft.problem = none}
        />
      </label>
    }
    // A MultiSelect remembers things of its own, such as what it last told a screen reader. "Save
    // and add another" adds a state, so this key starts the field afresh for the next one.
    <GroupsField key={desk.register.states.size} groups={edit @draft.groups}/>
  </FormDialog>
}
