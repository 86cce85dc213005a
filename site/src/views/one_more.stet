// Which single further ratification would complete the conditions.
import icons { Icon }
import ../desk
import ../rules/calendar { Day }
import ../rules/prospects { Prospect, prospects_on }
import ../words/english
import ../words/findings
import ./action_dialog

const most_names = 6

pub view OneMore() {
  live states = desk.register.states

  <section class="panel one-more" aria-label="One more ratification" tabindex="-1">
    <header><h2>"One more ratification"</h2></header>
    if desk.position.commencement is some(commencement) {
      <Hindsight met_on={commencement.met_on}/>
    } else if @states.is_empty() {
      <p class="lead">"Add the region’s States to begin."</p>
    } else if not desk.clause.routes().any(route => route.is_met_by(@states, @states)) {
      <p class="lead">"No number of ratifications would do."</p>
      <p class="muted">"The clause asks for more than this region has. Ease it, or add States."</p>
    } else {
      <Candidates/>
    }
  </section>
}

view Hindsight(met_on: Day) {
  live eve = met_on.plus_days(-1) else panic("every Day has a day before it")
  live names = prospects_on(desk.clause, desk.register, @eve)
    .filter(it => it.would_complete())
    .map(it => it.state.profile.name)

  <p class="lead">"None is needed now."</p>
  <p class="muted">
    if @names.is_empty() {
      "The day before the trigger, no single ratification would have been enough."
    } else {
      "The day before the trigger, a ratification by "
      <b>
        if @names.size > most_names {
          "any one of {@names.size} States"
        } else {
          {english.list(@names, "or")}
        }
      </b>
      " would have completed the conditions."
    }
  </p>
  <button on.click={desk.look_at(@eve)}>
    <Icon name={icons.history}/>"Go back to {english.date(@eve)}"
  </button>
}

view Candidates() {
  live enough = desk.position.prospects.filter(it => it.would_complete())
  live not_enough = desk.position.prospects.filter(it => not it.would_complete())

  <p class="lead">
    match @enough.size {
      0 => "No single ratification would be enough."
      1 => "Only this one would complete the conditions."
      else => "Any one of these would complete the conditions."
    }
  </p>
  <div class="row candidates">
    for prospect in @enough key prospect.state.id {
      name = prospect.state.profile.name
      <button
        class="small"
        aria-label="Record a ratification by {name}"
        on.click={action_dialog.open_new(state: prospect.state.id)}
      >
        <Icon name={icons.stamp}/>{name}
      </button>
    }
  </div>
  if not @not_enough.is_empty() { <FallingShort prospects={@not_enough}/> }
}

view FallingShort(prospects: List<Prospect>) {
  <details>
    <summary>"Why {english.count(prospects.size, "State")} would fall short"</summary>
    <ul>
      for prospect in prospects key prospect.state.id {
        needs = prospect.gaps.map(gap => findings.gap(gap, desk.clause, desk.register))
        <li>
          "With " <b>{prospect.state.profile.name}</b> ", {needs.join("; ")}."
        </li>
      }
    </ul>
  </details>
}
