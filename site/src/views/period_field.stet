import ../rules/calendar { Period, Reckoning }

table option_text(reckoning: Reckoning) -> Str {
  :same_day    => "on the same day"
  :days        => "days later"
  :months      => "months later"
  :month_start => "months later, then the next 1st"
}

// `name` tells this period's two controls from the others', for a screen reader.
pub view PeriodField(name: Str, period: Period, on.change: Period) {
  <div class="phrase">
    if period.reckoning != :same_day {
      <input
        type="number"
        min="1"
        max="999"
        aria-label="{name}: length"
        value={period.length}
        on.change={on.change(Period { ..period, length: value })}
      />
    }
    <select
      aria-label="{name}: reckoning"
      value={period.reckoning}
      on.change={on.change(Period { ..period, reckoning: value })}
    >
      for reckoning in Reckoning.all {
        <option value={reckoning.name}>{option_text(reckoning)}</option>
      }
    </select>
  </div>
}
