// The whole register as a picture, with a lane for each condition and each state. Whatever comes
// after the chosen day is faded.
import time { Date }
import ../chart/axis { Axis }
import ../chart/runs { runs_of }
import ../desk
import ../rules/calendar { Span }
import ../rules/history { Kind }
import ../rules/position { Standing }
import ../rules/route { Route }
import ../words/article
import ../words/english
import ../words/findings
import ../words/phrases
import ./action_dialog
import ./scrubber { Scrubber }

live axis = Axis.around(
  desk.milestones.first() else desk.latest.day,
  desk.milestones.last() else desk.latest.day,
)

// The states are in the order that they first ratified, so that the lanes form a staircase.
live lanes = desk.outlook.standings.sorted_by(standing => {
  first = standing.state.history.first(:ratification)
  (first is none, first?.day.day_number() else 0, first?.id else 0)
})

pub view Timeline() {
  if desk.lines.is_empty() {
    <p class="empty">
      "The timeline begins with the first action. Add some States, and then record what they do."
    </p>
  } else {
    <div class="timeline">
      <div class="plot"><Rulings/><Scrubber axis={@axis}/></div>
      for at, route in desk.clause.routes() key at { <RouteLanes at={at} route={route}/> }
      for standing in @lanes key standing.state.id { <StateLane standing={standing}/> }
    </div>
    <Legend/>
  }
}

view Rulings() {
  for tick in @axis.ticks() {
    <div class="tick" style.left="{@axis.percent(tick.day)}%"><span>{tick.label}</span></div>
  }
  if desk.outlook.commencement is some(commencement) {
    <div class="in-force" style.left="{@axis.percent(commencement.start)}%">
      <span>"In force"</span>
    </div>
  }
}

view Lane(name: Str, children: view(), of_route: Str = "", ...div) {
  <div class="lane" role="group" aria-label="Timeline of {name}{of_route}" ...>
    <span class="name" title={name}>{name}</span>
    <div class="marks">children()</div>
  </div>
}

view Bar(span: Span, meaning: Str, ...span) {
  live left = @axis.percent(span.from)
  live right = 100.0 - @axis.percent(span.until else @axis.last)

  <span
    class="bar"
    role="img"
    aria-label="{meaning} {findings.span(span)}"
    style.left="{@left}%"
    style.right="{@right}%"
    ...
  ></span>
}

view RouteLanes(at: Size, route: Route) {
  live runs = runs_of(route, desk.register)
  live of_route = phrases.naming_route("of", at, desk.clause)

  if desk.clause.has_several_routes() {
    <Lane class="condition heading" name={findings.route_heading(at, route)}>
      if route.opens is some(day) { <OpeningMark at={at} day={day}/> }
    </Lane>
  }
  for place, condition in route.conditions key place {
    name = "({article.letter(place)}) {findings.subject(condition, desk.register)}"
    <Lane class="condition" name={name} of_route={@of_route}>
      for span in @runs.separately[place] key span.from {
        <Bar class="holds" span={span} meaning="Holds"/>
      }
    </Lane>
  }
  <Lane class="together" name="All together" of_route={@of_route}>
    for span in @runs.together key span.from { <Bar class="holds" span={span} meaning="All hold"/> }
  </Lane>
}

view OpeningMark(at: Size, day: Date) {
  <span
    class="mark opening"
    class.trigger={
      desk.outlook.commencement is some(commencement)
        and commencement.route == at
        and commencement.trigger is none
    }
    role="img"
    aria-label="Opening of {phrases.route(at)} on {english.date(day)}"
    style.left="{@axis.percent(day)}%"
  ></span>
}

view StateLane(standing: Standing) {
  live history = standing.state.history

  <Lane name={standing.state.profile.name}>
    for consent in @history.consents() key consent.ratification.id {
      <Bar class="counted" span={consent.span()} meaning="Counted"/>
    }
    for term in standing.terms key term.span.from {
      <Bar class="bound" span={term.span} meaning="Bound"/>
    }
    for action in @history.actions {
      title = findings.entry(standing.state.entry(action))

      // There are too many marks to tab through, and the register has the same buttons.
      <button
        class="plain mark kind-{action.kind.name}"
        class.trigger={desk.outlook.commencement?.trigger?.action == action}
        tabindex="-1"
        aria-label={title}
        data-tip={title}
        style.left="{@axis.percent(action.day)}%"
        on.click={action_dialog.open_action(action.id)}
      ></button>
    }
  </Lane>
}

view Legend() {
  <ul class="legend">
    for kind in Kind.all {
      <li><span class="mark kind-{kind.name}"></span>{kind.label}</li>
    }
    if not desk.clause.openings().is_empty() {
      <li><span class="mark opening"></span>"Route opens"</li>
    }
    <li><span class="mark kind-ratification trigger"></span>"Trigger"</li>
    <li><span class="bar holds"></span>"Condition holds"</li>
    <li><span class="bar counted"></span>"Counted"</li>
    <li><span class="bar bound"></span>"Bound"</li>
  </ul>
  <p class="hint muted">
    "Drag across the timeline to see any day, or click a mark to correct it."
  </p>
}
