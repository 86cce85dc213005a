// Chooses the day for which the position is shown.
import icons { Icon }
import ../desk
import ./date_field { DateField }

pub view DayPicker() {
  live previous = desk.milestones.last_where(day => day < desk.position.day)
  live next = desk.milestones.first_where(day => day > desk.position.day)
  live left_out = desk.lines.count(line => line.entry.action.day > desk.position.day)

  <div class="picker">
    <label>
      "At the close of"
      <DateField
        label="At the close of"
        date={desk.chosen_day else desk.latest.day}
        if_emptied={desk.latest.day}
        on.change={desk.look_at(value)}
        on.typing={desk.glance_at(value)}
      />
    </label>
    <button class="small" on.click={desk.look_at(desk.today())}>"Today"</button>
    <span class="arrows">
      <button
        class="icon small"
        aria-label="Previous event"
        data-tip="Previous event"
        disabled={@previous is none}
        on.click={desk.look_at(@previous)}
      >
        <Icon name={icons.chevron_left}/>
      </button>
      <button
        class="icon small"
        aria-label="Next event"
        data-tip="Next event"
        disabled={@next is none}
        on.click={desk.look_at(@next)}
      >
        <Icon name={icons.chevron_right}/>
      </button>
    </span>
    if @left_out > 0 {
      <span class="left-out">
        "{@left_out.with_noun("later action", "later actions")} left out"
      </span>
    }
    if desk.position.day != desk.latest.day {
      <button class="link" on.click={desk.look_at(none)}>"Back to the latest action"</button>
    }
  </div>
}
