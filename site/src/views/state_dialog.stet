// The form that adds a state to the region, or changes one.
import editing
import text_search
import unicode
import widgets/combobox { MultiSelect, Option }
import widgets/toasts
import ../desk
import ../rules/register { Figure, Name, Population, Profile, StateId }
import ./form_dialog { FormDialog }

// A field that's tied to an `editing.Draft` keeps text that doesn't read as a number. Any other is
// emptied by the next click, and would then pass as a blank.
data FigureDraft { measure: Text, figure: editing.Draft<Figure?> }

data Draft {
  amends: StateId? = none,
  name: Name? = none,
  population: editing.Draft<Population> = editing.Draft<Population>.blank(),
  groups: List<Text> = [],
  figures: List<FigureDraft>,
  problem: Text? = none,
}

var draft = Draft { figures: [] }

// What's in the field for groups, and hasn't yet become a chip.
var typed_group = ""

fn open(start: Draft) {
  (@draft, @typed_group) = (start, "")
  form_dialog.open(:state)
}

// Gives each of the treaty's measures a field.
fn fields_for(figures: Map<Text, Figure>) -> List<FigureDraft> {
  desk.treaty.measures.map(measure => FigureDraft {
    measure,
    figure: editing.Draft.of(figures.get(measure)),
  })
}

fn Draft.entered_figures(self) -> Map<Text, Figure> {
  var entered = Map<Text, Figure>()
  for field in @figures {
    if field.figure.value() is some(figure) { entered[field.measure] = figure }
  }

  entered
}

fn Draft.refusal(self) -> Text? {
  if @population.value() is none {
    return "The number of people has to be a whole number from 1 to 100 billion."
  }

  unread =
    try @figures.first_where(it => it.figure.value() is none and not it.figure.text().is_blank())
  "The figure for {unread.measure} has to be a whole number from 0 to 100 billion, or a blank."
}

pub fn open_new() { open(Draft { figures: fields_for(Map()) }) }

pub fn open_state(id: StateId) {
  listed = desk.register.state(id)?.profile else return
  open(Draft {
    amends: id,
    name: listed.name,
    population: editing.Draft.of(listed.population),
    groups: listed.groups.filter(group => not group.is_blank()),  // A file may have a blank one.
    figures: fields_for(listed.figures),
  })
}

fn filled_in() -> Profile? {
  Profile {
    name: try Name.of(unicode.trim(try @draft.name)),
    population: try @draft.population.value(),
    groups: desk.treaty.spell_groups(@draft.groups + [@typed_group]),
    figures: @draft.entered_figures(),
  }
}

fn save(stays_open: Bool) {
  @draft.problem = @draft.refusal()
  if @draft.problem is not none { return }
  profile = filled_in() else return
  amends = @draft.amends
  desk.change(it => match amends {
    some(id) => it.register.amend_state(id, profile)
    none => _ = it.register.add_state(profile)
  }) catch taken {
    @draft.problem = "{taken.name} is already listed, and no State may be counted twice."
    return
  }

  toasts.show("{profile.name} was saved.", kind: :success)
  if stays_open {
    open_new()
    Window.focus("state-name")
  } else {
    form_dialog.close()
  }
}

fn remove() {
  id = @draft.amends else return
  if desk.clause.all_conditions().has(:named_state(id)) {
    @draft.problem = "The clause names this State. Remove that condition first."
    return
  }

  desk.change(it => it.register.remove_state(id))
  toasts.show("The State and its actions were deleted. Undo brings them back.")
  form_dialog.close()
}

// Another tab may have added, renamed or deleted a measure. The other fields keep what's typed.
fn match_fields_to_measures() {
  @draft.figures = fields_for(Map())
    .map(blank => @draft.figures.first_where(it => it.measure == blank.measure) else blank)
}

pub view StateDialog() {
  <FormDialog
    form={:state}
    is_amending={@draft.amends is not none}
    problem={@draft.problem}
    can_save_another={filled_in() is not none}
    on.save={save(stays_open: false)}
    on.save_another={save(stays_open: true)}
    on.delete={remove()}
    on.outside_change={match_fields_to_measures()}
  >
    <label>
      "Name"
      <input
        id="state-name"
        autofocus
        required
        value={edit @draft.name}
        on.input={@draft.problem = none}
      />
    </label>
    <label>
      "Number of people"
      <input
        inputmode="numeric"
        required
        value={edit @draft.population}
        on.input={@draft.problem = none}
      />
    </label>
    for at, field in @draft.figures key at {
      <label>
        "Figure for {field.measure}"
        <input
          inputmode="numeric"
          placeholder="A blank counts as 0"
          value={edit @draft.figures[at].figure}
          on.input={@draft.problem = none}
        />
      </label>
    }
    <GroupsField key={desk.register.states.size}/>
  </FormDialog>
}

fn option(group: Text) -> Option { Option { value: group, label: group } }

view GroupsField() {
  live suggested = desk.treaty.groups().filter(group => {
    not group.is_blank()
      and not @draft.groups.has(group)
      and text_search.contains(group, @typed_group)
  })

  // A MultiSelect always starts at its first option, which Enter takes. So that one stands for
  // what's typed, and isn't shown. No chip is blank, so it's never left out as already chosen.
  live as_typed = Option { value: "", label: unicode.trim(@typed_group) }
  live options = if @suggested.is_empty() { [] } else { [@as_typed] + @suggested.map(option) }

  fn choose(chosen: [Option]) {
    @draft.groups = desk.treaty.spell_groups(chosen.map(it => it.label))
    @typed_group = ""
  }

  <div class="stack groups">
    <label for="state-groups">"Groups it belongs to"</label>
    <MultiSelect
      id="state-groups"
      chosen={@draft.groups.map(option)}
      options={@options}
      allows_custom={true}
      on.search={@typed_group = value}
      on.change={choose(value)}
    >
      view row(offered) {
        <span class.as-typed={offered == @as_typed}>{offered.label}</span>
      }
    </MultiSelect>
    <small class="muted">"Pick one, or type your own, such as “coastal” or “upstream”."</small>
  </div>
}
