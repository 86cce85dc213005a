// Places days along the timeline.
import time { Date }
import ../words/english

pub data Axis { first: Date, last: Date }
pub data Tick { key day: Date, label: Text }

const most_ticks = 8
const month_steps = [1, 2, 3, 6, 12, 24, 60, 120, 240, 600, 1200, 2400]

// Leaves a margin on each side. The one after is wider, so that a term with no end can be seen.
pub fn Axis.around(from: Date, to: Date) -> Axis {
  length = time.days_between(from, to)
  Axis { first: moved(from, -max(length / 25, 20)), last: moved(to, max(length / 12, 40)) }
}

fn moved(day: Date, days: Int) -> Date { Date.from_day_number(day.day_number() + days) }

fn Axis.length(self) -> F64 { F64(time.days_between(@first, @last)) }

pub fn Axis.percent(self, day: Date) -> F64 {
  F64(time.days_between(@first, day)) * 100.0 / @length()
}

// Returns the day at this percentage of the way along. A day can be narrower than a pixel, so a
// milestone that's within `reach` is taken in its place.
pub fn Axis.day_near(self, percent: F64, milestones: [Date], reach: F64) -> Date {
  nearest = milestones.min_by(day => (@percent(day) - percent).abs())
  if nearest is some(day) and (@percent(day) - percent).abs() <= reach { return day }
  days = (percent / 100.0 * @length()).round()
  moved(@first, days.to_int_clamped(0, time.days_between(@first, @last)))
}

pub fn Axis.ticks(self) -> List<Tick> {
  months = @first.year_month().through(@last.year_month()).map(month => month.first_day())
  step = month_steps.first_where(it => months.size <= it * most_ticks)
    else panic("days span under 1,600 years")
  months
    .filter(day => day >= @first and (day.year * 12 + day.month - 1) % step == 0)
    .map(day => Tick {
      day,
      label: if step < 12 { "{english.short_month(day)} {day.year}" } else { "{day.year}" },
    })
}
