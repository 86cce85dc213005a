// A meter for each condition, with a block for each state that counts toward it.
import icons { Icon }
import ../desk
import ../rules/tally { Tally, tallies_on }
import ../words/article
import ../words/english
import ../words/findings

pub view Meters() {
  // Once the conditions have been met, the count that matters is that day's.
  live day = desk.position.commencement?.met_on else desk.position.day
  live tallies = tallies_on(desk.clause.routes()[0], desk.register, @day)

  <section class="panel meters" aria-label="The conditions">
    <header>
      <h2>"The count on {english.date(@day)}"</h2>
      if desk.position.commencement is not none { <span class="key">"the trigger"</span> }
    </header>
    if @tallies.is_empty() or desk.register.states.is_empty() {
      <p class="muted">"Once there are States and conditions, each condition is counted here."</p>
    } else {
      <ul>
        for at, tally in @tallies key at { <Meter letter={article.letter(at)} tally={tally}/> }
      </ul>
    }
  </section>
}

view Meter(letter: Str, tally: Tally) {
  live is_met = tally.progress.is_met()
  live full = F64(max(tally.most, tally.progress.need))
  live trigger = desk.position.commencement?.trigger?.state

  <li class.met={@is_met}>
    <p>
      <Icon name={if @is_met { icons.circle_check } else { icons.circle_dashed }}/>
      <span>"({letter}) {findings.subject(tally.condition, desk.register)}"</span>
      <b>{findings.figure(tally)}</b>
    </p>
    <div class="track" aria-hidden="true">
      for part in tally.parts {
        <span
          class="part"
          class.trigger={@trigger == part.state}
          data-tip={part.name}
          style.width="{F64(part.weight) * 100.0 / @full}%"
        ></span>
      }
      <span class="threshold" style.left="{F64(tally.progress.need) * 100.0 / @full}%"></span>
    </div>
    <small class={if tally.is_possible() { "muted" } else { "danger" }}>
      {findings.margin(tally, desk.register)}
    </small>
    if tally.blanks > 0 {
      <small class="warning">{findings.blanks(tally.blanks)}</small>
    }
  </li>
}
