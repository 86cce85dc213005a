// A route's conditions, each as a phrase with its menus.
import icons { Icon }
import widgets/menus
import ../desk
import ../rules/condition { Comparison, Condition, Count, Fraction, Portion, Share }
import ../rules/register { StateId }
import ../words/article
import ../words/english
import ../words/phrases

pub view ConditionList(route: Size) {
  live conditions = copy desk.clause.conditions_of(route)

  if @conditions.is_empty() {
    <p class="muted">"With no conditions, the first ratification is enough."</p>
  }
  <ol tabindex="-1">
    for at, condition in @conditions key at {
      name = "({article.letter(at)}){phrases.naming_route("of", route, desk.clause)}"
      <li>
        <i>"({article.letter(at)})"</i>
        <ConditionField
          name={name}
          condition={condition}
          on.change={desk.change(it => it.clause.conditions_of(route)[at] = copy value)}
        />
        <button
          class="ghost icon small"
          aria-label="Remove condition {name}"
          on.click={desk.change(it => _ = it.clause.conditions_of(route).remove(at))}
        >
          <Icon name={icons.x}/>
        </button>
      </li>
    }
  </ol>
  <AddMenu route={route}/>
}

view AddMenu(route: Size) {
  live group = desk.treaty.groups().first() else "coastal"
  half = Portion { comparison: :at_least, share: Share.fraction(:half) }

  fn add(condition: Condition) {
    desk.change(it => it.clause.conditions_of(route).push(condition))
  }

  <menus.Menu class="small add">
    view label() {
      <Icon name={icons.plus}/>"Add a condition{phrases.naming_route("to", route, desk.clause)}"
    }
    <menus.MenuItem on.click={add(:states(3))}>"A number of States"</menus.MenuItem>
    <menus.MenuItem on.click={add(:some_of_group(2, @group))}>
      "Some States of a group"
    </menus.MenuItem>
    <menus.MenuItem on.click={add(:all_of_group(@group))}>"Every State of a group"</menus.MenuItem>
    <menus.MenuItem on.click={add(half.condition())}>"A share of the population"</menus.MenuItem>
    for at, measure in desk.treaty.measures key at {
      portion = Portion { ..half, measure }
      <menus.MenuItem on.click={add(portion.condition())}>
        "A share of the {measure}"
      </menus.MenuItem>
    }
    if desk.register.states.first() is some(state) {
      <menus.MenuItem on.click={add(:named_state(state.id))}>"One particular State"</menus.MenuItem>
    }
  </menus.Menu>
}

// `name` tells this condition's controls from the others', as in "(a)" or "(a) of route 2".
view ConditionField(name: Str, condition: Condition, on.change: Condition) {
  <div class="phrase">
    match condition.requirement() {
      :states(count) => {
        "at least"
        <CountField name={name} count={count} on.change={on.change(:states(value))}/>
        "{english.plural(count, "State")} in all"
      }
      :some_of_group(count, group) => {
        "at least"
        <CountField name={name} count={count} on.change={on.change(:some_of_group(value, group))}/>
        <GroupField name={name} group={group} on.change={on.change(:some_of_group(count, value))}/>
        {english.plural(count, "State")}
      }
      :all_of_group(group) => {
        "every"
        <GroupField name={name} group={group} on.change={on.change(:all_of_group(value))}/>
        "State"
      }
      :portion(portion) => <PortionField
        name={name}
        portion={portion}
        on.change={on.change(value.condition())}
      />
      :named_state(id) => <StateField
        name={name}
        id={id}
        on.change={on.change(:named_state(value))}
      />
    }
  </div>
}

view CountField(name: Str, count: Count, on.change: Count) {
  <input
    type="number"
    min="1"
    max="999"
    aria-label="Number in {name}"
    value={count}
    on.change={on.change(value)}
  />
}

view GroupField(name: Str, group: Text, on.change: Text) {
  live groups = desk.treaty.groups()

  <select aria-label="Group in {name}" value={group} on.change={on.change(value)}>
    if not @groups.has(group) { <option value={group}>{group}</option> }
    for choice in @groups { <option value={choice}>{choice}</option> }
  </select>
}

view PortionField(name: Str, portion: Portion, on.change: Portion) {
  <ComparisonField
    name={name}
    comparison={portion.comparison}
    on.change={on.change(Portion { ..portion, comparison: value })}
  />
  <ShareField
    name={name}
    share={portion.share}
    on.change={on.change(Portion { ..portion, share: value })}
  />
  "of the"
  if desk.treaty.measures.is_empty() {
    " population "
  } else {
    <select
      aria-label="Measure in {name}"
      value={portion.measure}
      on.change={on.change(Portion { ..portion, measure: value })}
    >
      <option value="">"population"</option>
      for at, measure in desk.treaty.measures key at { <option value={measure}>{measure}</option> }
    </select>
  }
  "of"
  <select
    aria-label="States in {name}"
    value={portion.group}
    on.change={on.change(Portion { ..portion, group: value })}
  >
    <option value="">"the region"</option>
    for group in desk.treaty.groups() {
      if not group.is_blank() { <option value={group}>"the {group} States"</option> }
    }
  </select>
}

view ComparisonField(name: Str, comparison: Comparison, on.change: Comparison) {
  <select aria-label="Comparison in {name}" value={comparison} on.change={on.change(value)}>
    for choice in Comparison.all {
      <option value={choice.name}>{phrases.comparison(choice)}</option>
    }
  </select>
}

view ShareField(name: Str, share: Share, on.change: Share) {
  live fraction: Fraction? = if share is :fraction(chosen) { chosen } else { none }

  fn choose(choice: Fraction?) {
    (parts, whole) = share.ratio()
    on.change(
      if choice is some(chosen) {
        :fraction(chosen)
      } else {
        :percent((parts * 100).ceil_div(whole))
      }
    )
  }

  if share is :percent(percent) {
    <input
      type="number"
      min="1"
      max="100"
      aria-label="Percentage in {name}"
      value={percent}
      on.change={on.change(:percent(value))}
    />
  }
  <select aria-label="Share in {name}" value={@fraction} on.change={choose(value)}>
    for choice in Fraction.all { <option value={choice.name}>{choice.label}</option> }
    <option value="">"per cent"</option>
  </select>
}

view StateField(name: Str, id: StateId, on.change: StateId) {
  <select aria-label="State in {name}" value={Int(id)} on.change={on.change(StateId(value))}>
    for state in desk.register.states {
      <option value="{Int(state.id)}">{state.profile.name}</option>
    }
  </select>
}
