// The whole register as a picture, with a lane for each condition and each state. Whatever comes
// after the chosen day is faded.
import ../chart/axis { Axis }
import ../chart/runs { runs_of }
import ../desk
import ../rules/calendar { Span }
import ../rules/history { Kind }
import ../rules/position { Standing }
import ../words/article
import ../words/findings
import ./action_dialog
import ./scrubber { Scrubber }

live axis = Axis.around(
  desk.milestones.first() else desk.latest.day,
  desk.milestones.last() else desk.latest.day,
)

// The states are in the order that they first ratified, so that the lanes form a staircase.
live lanes = desk.latest.standings.sorted_by(standing => {
  first = standing.state.history.first(:ratification)
  (first is none, first?.day.day_number() else 0, first?.id else 0)
})

pub view Timeline() {
  if desk.milestones.is_empty() {
    <p class="empty">
      "The timeline begins with the first action. Add some States, and then record what they do."
    </p>
  } else {
    <div class="timeline">
      <div class="plot"><Rulings/><Scrubber axis={@axis}/></div>
      <ConditionLanes/>
      for standing in @lanes key standing.state.id { <StateLane standing={standing}/> }
    </div>
    <Legend/>
  }
}

view Rulings() {
  for tick in @axis.ticks() {
    <div class="tick" style.left="{@axis.percent(tick.day)}%"><span>{tick.label}</span></div>
  }
  if desk.latest.commencement is some(treaty) {
    <div class="in-force" style.left="{@axis.percent(treaty.start)}%"><span>"In force"</span></div>
  }
}

view Lane(name: Str, children: view(), ...div) {
  <div class="lane" role="group" aria-label="Timeline of {name}" ...>
    <span class="name" title={name}>{name}</span>
    <div class="marks">children()</div>
  </div>
}

view Bar(span: Span, meaning: Str, ...span) {
  live left = @axis.percent(span.from)
  live right = 100.0 - @axis.percent(span.until else @axis.last)

  <span
    class="bar"
    role="img"
    aria-label="{meaning} {findings.span(span)}"
    style.left="{@left}%"
    style.right="{@right}%"
    ...
  ></span>
}

view ConditionLanes() {
  live runs = runs_of(desk.clause.routes()[0], desk.register)

  for at, condition in desk.clause.conditions key at {
    <Lane
      class="condition"
      name="({article.letter(at)}) {findings.subject(condition, desk.register)}"
    >
      for span in @runs.separately[at] key span.from {
        <Bar class="holds" span={span} meaning="Holds"/>
      }
    </Lane>
  }
  <Lane class="together" name="All together">
    for span in @runs.together key span.from { <Bar class="holds" span={span} meaning="All hold"/> }
  </Lane>
}

view StateLane(standing: Standing) {
  live history = standing.state.history

  <Lane name={standing.state.profile.name}>
    for consent in @history.consents() key consent.ratification.id {
      <Bar class="counted" span={consent.span()} meaning="Counted"/>
    }
    for term in standing.terms key term.span.from {
      <Bar class="bound" span={term.span} meaning="Bound"/>
    }
    for action in @history.actions {
      title = findings.entry(standing.state.entry(action))

      // There are too many marks to tab through, and the register has the same buttons.
      <button
        class="plain mark kind-{action.kind.name}"
        class.trigger={desk.latest.commencement?.trigger?.action == action}
        tabindex="-1"
        aria-label={title}
        data-tip={title}
        style.left="{@axis.percent(action.day)}%"
        on.click={action_dialog.open_action(action.id)}
      ></button>
    }
  </Lane>
}

view Legend() {
  <ul class="legend">
    for kind in Kind.all {
      <li><span class="mark kind-{kind.name}"></span>{kind.label}</li>
    }
    <li><span class="mark kind-ratification trigger"></span>"Trigger"</li>
    <li><span class="bar holds"></span>"Condition holds"</li>
    <li><span class="bar counted"></span>"Counted"</li>
    <li><span class="bar bound"></span>"Bound"</li>
  </ul>
  <p class="hint muted">
    "Drag across the timeline to see any day, or click a mark to correct it."
  </p>
}
