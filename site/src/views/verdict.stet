// The answer that the page exists to give: whether the treaty takes effect, when, and why then.
import icons { Icon }
import ../desk
import ../rules/commencement { Commencement }
import ../rules/position { is_in_force }
import ../words/english
import ../words/phrases

pub view Verdict() {
  live is_sealed = is_in_force(desk.position.commencement, desk.position.day)

  <section class="verdict" aria-label="Entry into force">
    <div class="seal" class.sealed={@is_sealed}>
      <Icon name={if @is_sealed { icons.scale } else { icons.hourglass }}/>
    </div>
    <hgroup aria-live="polite">
      <p>"At the close of {english.date(desk.position.day)}"</p>
      <h2>
        match desk.position.commencement {
          some(found) if @is_sealed => "In force since {english.date(found.start)}"
          some(found) => "Enters into force on {english.date(found.start)}"
          none => "The conditions are not yet met"
        }
      </h2>
    </hgroup>
    if desk.position.commencement is some(found) { <Reasons found={found}/> }
  </section>
}

view Reasons(found: Commencement) {
  live wait_ends = desk.clause.wait.after(found.met_on)
  live wait = phrases.period(desk.clause.wait, "that day")
  live standings = desk.position.standings

  <dl>
    <div>
      <dt>"Triggering action"</dt>
      <dd>"Ratification by {found.trigger.name}"</dd>
      <dd>"on {english.date(found.met_on)}"</dd>
    </div>
    <div>
      <dt>"General start date"</dt>
      <dd>{english.date(found.start)}</dd>
      <dd>
        if found.start > @wait_ends { "the earliest date that the clause allows" } else { {@wait} }
      </dd>
    </div>
    <div>
      <dt>"States bound"</dt>
      <dd>"{@standings.count(it => it.status.is_bound())} of {@standings.size}"</dd>
      waiting = @standings.count(it => it.status == :waiting)
      if waiting > 0 { <dd>"and {waiting} with a date to come"</dd> }
    </div>
  </dl>
}
