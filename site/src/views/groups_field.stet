// The field for a state's groups, which suggests those that the treaty already has.
import text_search
import unicode
import widgets/combobox { MultiSelect, Option }
import ../desk

// `typed` is what's in the field, and hasn't yet become a chip.
pub data GroupsDraft { chips: List<Text> = [], typed: Text = "" }

// A group that's typed counts, even if Enter wasn't pressed.
pub fn GroupsDraft.entered(self) -> List<Text> { desk.treaty.spell_groups(@chips + [@typed]) }

fn option(group: Text) -> Option { Option { value: group, label: group } }

pub view GroupsField(edit groups: GroupsDraft) {
  live suggested = desk.treaty.groups().filter(group => {
    not group.is_blank()
      and not @groups.chips.has(group)
      and text_search.contains(group, @groups.typed)
  })

  // A MultiSelect always starts at its first option, which Enter takes. So that one stands for
  // what's typed, and isn't shown. No chip is blank, so it's never left out as already chosen.
  live as_typed = Option { value: "", label: unicode.trim(@groups.typed) }
  live options = if @suggested.is_empty() { [] } else { [@as_typed] + @suggested.map(option) }

  fn choose(chosen: [Option]) {
    @groups = GroupsDraft { chips: desk.treaty.spell_groups(chosen.map(it => it.label)) }
  }

  <div class="stack groups">
    <label for="state-groups">"Groups it belongs to"</label>
    <MultiSelect
      id="state-groups"
      chosen={@groups.chips.map(option)}
      options={@options}
      allows_custom={true}
      on.search={@groups.typed = value}
      on.change={choose(value)}
    >
      view row(offered) {
        <span class.as-typed={offered == @as_typed}>{offered.label}</span>
      }
    </MultiSelect>
    <small class="muted">"Pick one, or type your own, such as “coastal” or “upstream”."</small>
  </div>
}
