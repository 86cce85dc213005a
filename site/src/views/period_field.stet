// The menus for one of the clause's periods.
import ../rules/calendar { Period, Reckoning }
import ../words/english { plural }

table option_text(reckoning: Reckoning, length: Int) -> Text {
  :same_day    | _ => "on the same day"
  :days        | _ => "{plural(length, "day")} later"
  :months      | _ => "{plural(length, "month")} later"
  :month_start | _ => "{plural(length, "month")} later, then the next 1st"
}

// `name` tells this period's two controls from the others', for a screen reader.
pub view PeriodField(name: Str, period: Period, on.change: Period) {
  <div class="phrase">
    if period.reckoning != :same_day {
      <input
        type="number"
        min="1"
        max="999"
        aria-label="{name}: length"
        value={period.length}
        on.change={on.change(Period { ..period, length: value })}
      />
    }
    <select
      aria-label="{name}: reckoning"
      value={period.reckoning}
      on.change={on.change(Period { ..period, reckoning: value })}
    >
      for reckoning in Reckoning.all {
        <option value={reckoning.name}>{option_text(reckoning, period.length)}</option>
      }
    </select>
  </div>
}
