// The parts of a clause, in words.
import ../rules/calendar { Period }
import ../rules/clause { Clause }
import ../rules/condition { Comparison, Portion, Share }
import ../rules/register { Register, StateId }
import ./english

pub fn share(value: Share) -> Text {
  match value {
    :fraction(fraction) => fraction.label
    :percent(percent) => "{percent} per cent"
  }
}

// Gives "half of the tonnage", and for a group goes on "of the coastal States".
pub fn portion(value: Portion) -> Text {
  members = value.group.map(group => " of the {group} States") else ""
  "{share(value.share)} of the {measure(value)}{members}"
}

pub fn measure(value: Portion) -> Text { value.measure else "population" }

pub table comparison(value: Comparison) -> Str {
  :at_least  => "at least"
  :more_than => "more than"
}

// Gives "three months after" and then `origin`, which names a day.
pub fn period(value: Period, origin: Str) -> Text {
  months = english.count(value.length, "month")
  match value.reckoning {
    :same_day => "on {origin}"
    :days => "{english.count(value.length, "day")} after {origin}"
    :months => "{months} after {origin}"
    :month_start => "on the first day of the month following the expiry of {months} from {origin}"
  }
}

pub fn route(at: Int) -> Text { "route {at + 1}" }

pub fn route_title(at: Int) -> Text { english.capitalized(route(at)) }

// Gives " by route 2", or nothing for a clause that has only the one.
pub fn naming_route(preposition: Str, at: Int, clause: Clause) -> Text {
  if clause.has_several_routes() { " {preposition} {route(at)}" } else { "" }
}

pub fn state_name(id: StateId, register: Register) -> Text {
  register.state(id)?.profile.name else "a State that isn’t listed"
}
