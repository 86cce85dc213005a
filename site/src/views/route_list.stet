// The clause's routes, each with its conditions.
import icons { Icon }
import ../desk
import ../rules/calendar { Day }
import ../words/phrases
import ./condition_list { ConditionList }
import ./date_field { DateField }

pub view RouteList() {
  <div class="routes" tabindex="-1">
    for at, route in desk.clause.routes() key at {
      <div class="route" class.boxed={desk.clause.has_several_routes()}>
        if at > 0 {
          <FallbackHeader at={at} opens={route.opens}/>
        } else if desk.clause.has_several_routes() {
          <div class="phrase"><b>{phrases.route_title(at)}</b> " is always open"</div>
        }
        <ConditionList route={at}/>
      </div>
    }
    if desk.clause.can_add_route() {
      <button class="small add" on.click={desk.change(it => it.clause.add_route())}>
        <Icon name={icons.split}/>"Add a route"
      </button>
    }
  </div>
}

view FallbackHeader(at: Size, opens: Day?) {
  <header>
    <div class="phrase">
      <b>{phrases.route_title(at)}</b>
      " opens on"
      <DateField
        label="Opening date of {phrases.route(at)}"
        date={opens}
        on.change={desk.change(it => it.clause.set_opening(at, value))}
      />
    </div>
    <button
      class="ghost icon small"
      aria-label="Remove {phrases.route(at)}"
      data-tip="Remove {phrases.route(at)}"
      on.click={desk.change(it => it.clause.remove_route(at))}
    >
      <Icon name={icons.trash}/>
    </button>
  </header>
  if opens is none {
    <small class="muted">"With no date, it’s always open."</small>
  }
}
