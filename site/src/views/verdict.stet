// The answer that the page exists to give: whether the treaty takes effect, when, and why then.
import icons { Icon }
import ../desk
import ../rules/commencement { Commencement }
import ../rules/losses { losses_of }
import ../rules/position { is_in_force }
import ../words/english
import ../words/findings
import ../words/phrases
import ./day_picker { DayPicker }
import ./warning_room { worst_warnings }

const lapsed_headline = "The conditions are no longer met"

live losses = losses_of(desk.clause, desk.register)

pub view Verdict() {
  live is_sealed = is_in_force(desk.position.commencement, desk.position.day)

  <section class="verdict" aria-label="Entry into force">
    <div class="seal" class.sealed={@is_sealed}>
      <Icon name={if @is_sealed { icons.scale } else { icons.hourglass }}/>
    </div>
    <DayPicker/>
    <h2 aria-live="polite">
      <Room texts={if @losses.is_empty() { [] } else { [lapsed_headline] }}>
        match desk.position.commencement {
          some(found) if @is_sealed => "In force since {english.date(found.start)}"
          some(found) => "Enters into force on {english.date(found.start)}"
          none if desk.position.loss is not none => "{lapsed_headline}"
          none => "The conditions are not yet met"
        }
      </Room>
    </h2>
    <TooFewStates/>
    <dl><Reasons/><StatesBound/></dl>
  </section>
}

// Leaves room for what other days would say here, so that the timeline stays still in a drag.
view Room(texts: List<Text>, children: view()) {
  <span class="room">
    for at, text in texts key at { <span class="unseen" data-text={text}></span> }
    <span>children()</span>
  </span>
}

view TooFewStates() {
  live worst = worst_warnings(desk.clause, desk.register, @losses, desk.outlook.commencement)

  <div class="caution" role="status">
    <Room texts={@worst.map(((warning, start)) => findings.warning(warning, start, desk.register))}>
      if desk.position.commencement is some(found) and desk.position.warning is some(warning) {
        <strong>
          <Icon name={icons.triangle_alert}/>{findings.warning(warning, found.start, desk.register)}
        </strong>
      }
    </Room>
  </div>
}

// These keep their places before there's a trigger, so that the timeline stays still in a drag.
view Reasons() {
  live lost = @losses.map(findings.loss)
  live awaited = desk.clause.openings().map(findings.awaited)

  if desk.position.commencement is some(found) {
    <Fact
      title="Triggering action"
      answer={findings.trigger(found)}
      detail={findings.trigger_day(found, desk.clause)}
      other_details={@awaited}
    />
    <Fact
      title="General start date"
      answer={english.date(found.start)}
      detail={reckoning(found)}
      other_details={@lost}
    />
  } else {
    <Fact
      title="Triggering action"
      answer="None yet"
      detail={possible_trigger()}
      other_details={@awaited}
    />
    <Fact
      title="General start date"
      answer="Not fixed"
      detail={desk.position.loss.map(findings.loss) else "it runs from the trigger"}
      other_details={@lost}
    />
  }
}

fn possible_trigger() -> Text {
  if desk.position.awaited is some(opening) { return findings.awaited(opening) }
  if desk.clause.openings().any(opening => opening.day > desk.position.day) {
    return "it can be a ratification, or the opening of a route"
  }

  "it has to be a ratification"
}

fn reckoning(found: Commencement) -> Text {
  if found.start > desk.clause.wait.after(found.met_on) {
    return "the earliest date that the clause allows"
  }

  phrases.period(desk.clause.wait, "that day")
}

view StatesBound() {
  live standings = desk.position.standings
  live bound = @standings.count(it => it.status.is_bound())
  live waiting = @standings.count(it => it.status == :waiting)

  <Fact
    title="States bound"
    answer="{@bound} of {@standings.size}"
    detail={if @waiting > 0 { "and {@waiting} with a date to come" } else { "on this day" }}
  />
}

view Fact(title: Str, answer: Str, detail: Str, other_details: List<Text> = []) {
  <div><dt>{title}</dt><dd>{answer}</dd><dd><Room texts={other_details}>{detail}</Room></dd></div>
}
