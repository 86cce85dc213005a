// What the rules have found, in words.
import time { Date }
import ../rules/clause { Clause, Opening }
import ../rules/commencement { Commencement }
import ../rules/effects { Effect, Line }
import ../rules/losses { Loss }
import ../rules/register { Entry, Register }
import ../rules/calendar { Span }
import ../rules/terms { Basis }
import ../rules/condition { Condition }
import ../rules/prospects { Gap, Shortfall }
import ../rules/route { Route }
import ../rules/tally { Tally }
import ../rules/warning { Warning }
import ./english { date }
import ./phrases

pub fn entry(value: Entry) -> Text {
  "{value.action.kind.label} by {value.name} on {date(value.action.day)}"
}

pub fn trigger(commencement: Commencement) -> Text {
  ratification = commencement.trigger else return "Opening of {phrases.route(commencement.route)}"
  "Ratification by {ratification.name}"
}

pub fn trigger_day(commencement: Commencement, clause: Clause) -> Text {
  names_route = clause.has_several_routes() and commencement.trigger is not none
  by_route = if names_route { ", by {phrases.route(commencement.route)}" } else { "" }
  "on {date(commencement.met_on)}{by_route}"
}

pub fn awaited(opening: Opening) -> Text {
  "{phrases.route_title(opening.route)} opens on {date(opening.day)}, "
    + "and the States that count already meet it."
}

pub fn line(value: Line) -> Text {
  effect(value.effect) + (value.named_day.map(day => " It names {date(day)}.") else "")
}

fn effect(value: Effect) -> Text {
  match value {
    :signature_only => "Doesn’t count: a signature isn’t a ratification."
    :already_counted => "No effect: this State is already counted."
    :nothing_to_withdraw => "No effect: there is no ratification to withdraw."
    :counts => "Counts toward the conditions."
    :triggers(start) => "Completes the conditions. The treaty takes effect on {date(start)}."
    :joins(from) => "A latecomer’s ratification, which takes effect on {date(from)}."
    :keeps_bound(from) => "Takes effect on {date(from)}, in time to keep the State bound."
    :never_joins => "Withdrawn before it took effect."
    :takes_back => "Takes the ratification back before it has taken effect."
    :loses_start(start) => "{effect(:takes_back)} The conditions lapse that day, so the start date of {date(start)} is lost."
    :leaves(until) => "Gives notice, which releases the State on {date(until)}."
    :stays_bound => "Gives notice, but a later ratification keeps the State bound."
  }
}

pub fn warning(value: Warning, start: Date, register: Register) -> Text {
  match value {
    :nobody_bound => "No State is bound on {date(start)}."
    :falls_short(missing) => {
      needs = english.list(missing.map(it => shortfall(it, register)))
      "The States bound on {date(start)} fall short: the conditions need {needs}."
    }
  }
}

pub fn loss(value: Loss) -> Text { "{date(value.start)} was lost on {date(value.day)}" }

pub table basis(value: Basis) -> Text {
  :original       => "General start date"
  :latecomer      => "Latecomer’s own date"
  :held_back      => "Latecomer, held to the general date"
  :named          => "Named by the State"
  :named_too_soon => "Named by the State, held to the general date"
}

pub fn span(value: Span) -> Text {
  end = value.until.map(day => " until {date(day)}") else ""
  "from {date(value.from)}{end}"
}

pub fn route_heading(at: Int, route: Route) -> Text {
  when = route.opens.map(day => "open from {date(day)}") else "always open"
  "{phrases.route_title(at)}, {when}"
}

// A short name for a condition.
pub fn subject(condition: Condition, register: Register) -> Text {
  match condition.requirement() {
    :states(count) => english.count(count, "State")
    :some_of_group(count, group) => english.count(count, "{group} State")
    :all_of_group(group) => "every {group} State"
    :named_state(id) => phrases.state_name(id, register)
    :portion(portion) if portion.comparison == :more_than => "over {phrases.portion(portion)}"
    :portion(portion) => phrases.portion(portion)
  }
}

pub fn figure(tally: Tally) -> Text {
  match tally.condition.requirement() {
    :portion(_) => english.percentage(tally.progress.have, tally.most)
    :named_state(_) => if tally.progress.is_met() { "ratified" } else { "missing" }
    else => "{tally.progress.have}"
  }
}

pub fn margin(tally: Tally, register: Register) -> Text {
  if not tally.is_possible() { return "This can’t be met, even if every State ratifies." }
  spare = tally.progress.have - tally.progress.need
  if spare == 0 { return "Met exactly." }
  if spare > 0 { return "Met, with {english.number(spare)} to spare." }
  missing = Shortfall { condition: tally.condition, progress: tally.progress }
  "Needs {shortfall(missing, register)}."
}

pub fn blanks(count: Int) -> Text {
  if count == 1 { return "One figure is blank, and counts as 0." }
  "{english.capitalized(english.number(count))} figures are blank, and count as 0."
}

pub fn gap(value: Gap, clause: Clause, register: Register) -> Text {
  needs = english.list(value.shortfalls.map(it => shortfall(it, register)))
  "{if clause.has_several_routes() { phrases.route(value.route) } else { "it" }} still needs {needs}"
}

// Gives what's still needed, such as "one more coastal State".
pub fn shortfall(value: Shortfall, register: Register) -> Text {
  missing = value.progress.need - value.progress.have
  match value.condition.requirement() {
    :states(_) => english.count(missing, "more State")
    :some_of_group(_, group) | :all_of_group(group) => english.count(missing, "more {group} State")
    :named_state(id) => phrases.state_name(id, register)
    :portion(portion) => {
      amount = portion.measure.map(measure => "{missing.with_commas()} more in {measure}")
      members = portion.group.map(group => " from {group} States") else ""
      "{amount else more_people(missing)}{members}"
    }
  }
}

fn more_people(missing: Int) -> Text {
  "{missing.with_commas()} more {if missing == 1 { "person" } else { "people" }}"
}
