// Chooses the day for which the position is shown.
import icons { Icon }
import time { Date }
import widgets/toasts
import ../desk
import ../rules/calendar { Day }

pub view DayPicker() {
  live previous = desk.milestones.last_where(day => day < desk.position.day)
  live next = desk.milestones.first_where(day => day > desk.position.day)
  live left_out = desk.lines.count(line => line.entry.action.day > desk.position.day)

  // A period can lead outside the years of a Day, so the field shows any date but only takes those.
  fn choose(typed: Date?) {
    if typed is some(day) and Day.of(day) is none {
      toasts.show("Enter a year from 1800 to 2999.", kind: :error)
    } else {
      desk.look_at(typed)
    }
  }

  <div class="picker">
    <label>
      "At the close of"
      <input
        type="date"
        min="1800-01-01"
        max="2999-12-31"
        value={some(desk.position.day)}
        on.change={choose(value)}
      />
    </label>
    <button class="small" on.click={desk.look_at(desk.today())}>"Today"</button>
    <span class="arrows">
      <button
        class="icon small"
        aria-label="Previous event"
        data-tip="Previous event"
        disabled={@previous is none}
        on.click={desk.look_at(@previous)}
      >
        <Icon name={icons.chevron_left}/>
      </button>
      <button
        class="icon small"
        aria-label="Next event"
        data-tip="Next event"
        disabled={@next is none}
        on.click={desk.look_at(@next)}
      >
        <Icon name={icons.chevron_right}/>
      </button>
    </span>
    if @left_out > 0 {
      <span class="left-out">
        "{@left_out.with_noun("later action", "later actions")} left out"
      </span>
    }
    if desk.position.day != desk.latest.day {
      <button class="link" on.click={desk.look_at(none)}>"Back to the latest action"</button>
    }
  </div>
}
