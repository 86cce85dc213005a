// The menus from which a clause is composed.
import ../desk
import ./date_field { DateField }
import ./measures { MeasureList }
import ./period_field { PeriodField }
import ./route_list { RouteList }

pub view Builder() {
  <section class="panel" aria-label="The clause">
    <header><h2>"Compose the clause"</h2></header>
    <fieldset>
      <legend>
        if desk.clause.has_several_routes() {
          "Ratifications are needed by any one route"
        } else {
          "Ratifications are needed from"
        }
      </legend>
      <RouteList/>
    </fieldset>
    <fieldset>
      <legend>"The treaty then takes effect"</legend>
      <PeriodField
        name="General wait"
        period={desk.clause.wait}
        on.change={desk.change(it => it.clause.wait = value)}
      />
      <label class="phrase">
        "but not before"
        <DateField
          label="but not before"
          date={desk.clause.not_before}
          on.change={desk.change(it => it.clause.not_before = value)}
        />
      </label>
    </fieldset>
    <fieldset>
      <legend>"If a withdrawal breaks the conditions first"</legend>
      <div class="phrase">
        <select
          aria-label="If the conditions lapse"
          value={desk.clause.on_lapse}
          on.change={desk.change(it => it.clause.on_lapse = value)}
        >
          <option value="date_stands">"the date still stands"</option>
          <option value="wait_restarts">"the wait has to start again"</option>
        </select>
      </div>
    </fieldset>
    <fieldset>
      <legend>"A latecomer that ratifies is bound"</legend>
      <PeriodField
        name="Latecomer’s wait"
        period={desk.clause.latecomer_wait}
        on.change={desk.change(it => it.clause.latecomer_wait = value)}
      />
    </fieldset>
    <fieldset>
      <label>
        <input
          type="checkbox"
          checked={desk.clause.allows_named_days}
          on.change={desk.change(it => it.clause.allows_named_days = checked)}
        />
        "A State may name its own date"
      </label>
    </fieldset>
    <fieldset>
      <legend>"A party that withdraws is released"</legend>
      <PeriodField
        name="Notice"
        period={desk.clause.withdrawal_notice}
        on.change={desk.change(it => it.clause.withdrawal_notice = value)}
      />
    </fieldset>
    <fieldset><legend>"Shares are measured by"</legend><MeasureList/></fieldset>
  </section>
}
