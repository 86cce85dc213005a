// The answer that the page exists to give: whether the treaty takes effect, when, and why then.
import icons { Icon }
import ../desk
import ../rules/commencement { Commencement }
import ../rules/position { is_in_force }
import ../words/english
import ../words/findings
import ../words/phrases
import ./day_picker { DayPicker }

pub view Verdict() {
  live is_sealed = is_in_force(desk.position.commencement, desk.position.day)

  <section class="verdict" aria-label="Entry into force">
    <div class="seal" class.sealed={@is_sealed}>
      <Icon name={if @is_sealed { icons.scale } else { icons.hourglass }}/>
    </div>
    <DayPicker/>
    <h2 aria-live="polite">
      match desk.position.commencement {
        some(found) if @is_sealed => "In force since {english.date(found.start)}"
        some(found) => "Enters into force on {english.date(found.start)}"
        none if desk.position.loss is not none => "The conditions are no longer met"
        none => "The conditions are not yet met"
      }
    </h2>
    <TooFewStates/>
    <dl><Reasons/><StatesBound/></dl>
  </section>
}

view TooFewStates() {
  <div class="caution" role="status">
    if desk.position.commencement is some(found) and desk.position.warning is some(warning) {
      <p>
        <Icon name={icons.triangle_alert}/>{findings.warning(warning, found.start, desk.register)}
      </p>
    }
  </div>
}

// These keep their places before there's a trigger, so that the timeline stays still in a drag.
view Reasons() {
  if desk.position.commencement is some(found) {
    <Fact
      title="Triggering action"
      answer="Ratification by {found.trigger.name}"
      detail="on {english.date(found.met_on)}"
    />
    <Fact title="General start date" answer={english.date(found.start)} detail={reckoning(found)}/>
  } else {
    <Fact title="Triggering action" answer="None yet" detail="it has to be a ratification"/>
    <Fact
      title="General start date"
      answer="Not fixed"
      detail={
        if desk.position.loss is some(lost) {
          findings.loss(lost)
        } else {
          "it runs from the trigger"
        }
      }
    />
  }
}

fn reckoning(found: Commencement) -> Text {
  if found.start > desk.clause.wait.after(found.met_on) {
    return "the earliest date that the clause allows"
  }

  phrases.period(desk.clause.wait, "that day")
}

view StatesBound() {
  live standings = desk.position.standings
  live bound = @standings.count(it => it.status.is_bound())
  live waiting = @standings.count(it => it.status == :waiting)

  <Fact
    title="States bound"
    answer="{@bound} of {@standings.size}"
    detail={if @waiting > 0 { "and {@waiting} with a date to come" } else { "on this day" }}
  />
}

view Fact(title: Str, answer: Str, detail: Str) {
  <div><dt>{title}</dt><dd>{answer}</dd><dd>{detail}</dd></div>
}
