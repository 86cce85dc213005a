// A meter for each condition, with a block for each state that counts toward it.
import icons { Icon }
import time { Date }
import ../desk
import ../rules/register { StateId }
import ../rules/route { Route }
import ../rules/tally { Tally, tallies_on }
import ../words/article
import ../words/english
import ../words/findings

pub view Meters() {
  // Once the conditions have been met, the count that matters is that day's.
  live day = desk.position.commencement?.met_on else desk.position.day

  <section class="panel meters" aria-label="The conditions">
    <header>
      <h2>"The count on {english.date(@day)}"</h2>
      if desk.position.commencement?.trigger is not none { <span class="key">"the trigger"</span> }
    </header>
    if desk.clause.all_conditions().is_empty() or desk.register.states.is_empty() {
      <p class="muted">"Once there are States and conditions, each condition is counted here."</p>
    } else {
      for at, route in desk.clause.routes() key at {
        <RouteMeters at={at} route={route} day={@day}/>
      }
    }
  </section>
}

view RouteMeters(at: Size, route: Route, day: Date) {
  live tallies = tallies_on(route, desk.register, day)
  live commencement = desk.position.commencement
  live trigger: StateId? = if @commencement?.route == at {
    @commencement?.trigger?.state
  } else {
    none
  }

  if desk.clause.has_several_routes() { <h3>{findings.route_heading(at, route)}</h3> }
  if @tallies.is_empty() {
    <p class="muted">"With no conditions, one ratification is enough."</p>
  }
  <ul>
    for place, tally in @tallies key place {
      <Meter letter={article.letter(place)} tally={tally} trigger={@trigger}/>
    }
  </ul>
}

view Meter(letter: Str, tally: Tally, trigger: StateId?) {
  live is_met = tally.progress.is_met()
  live full = F64(max(tally.most, tally.progress.need))

  <li class.met={@is_met}>
    <p>
      <Icon name={if @is_met { icons.circle_check } else { icons.circle_dashed }}/>
      <span>"({letter}) {findings.subject(tally.condition, desk.register)}"</span>
      <b>{findings.figure(tally)}</b>
    </p>
    <div class="track" aria-hidden="true">
      for part in tally.parts {
        <span
          class="part"
          class.trigger={trigger == part.state}
          data-tip={part.name}
          style.width="{F64(part.weight) * 100.0 / @full}%"
        ></span>
      }
      <span class="threshold" style.left="{F64(tally.progress.need) * 100.0 / @full}%"></span>
    </div>
    <small class={if tally.is_possible() { "muted" } else { "danger" }}>
      {findings.margin(tally, desk.register)}
    </small>
    if tally.blanks > 0 {
      <small class="warning">{findings.blanks(tally.blanks)}</small>
    }
  </li>
}
