// A clause, drafted as an article of the treaty.
import ../rules/clause { Clause, OnLapse }
import ../rules/condition { Condition, Portion }
import ../rules/register { Register }
import ../rules/route { Route }
import ./english
import ./phrases

pub const heading = "Entry into force"

pub data Alternative { text: Text, items: List<Text> }

// The first paragraph has items if the clause has one route, and alternatives if it has several.
pub data Paragraph { text: Text, items: List<Text> = [], alternatives: List<Alternative> = [] }

pub fn paragraphs(clause: Clause, register: Register) -> List<Paragraph> {
  latecomer = phrases.period(clause.latecomer_wait, "the day of its ratification")
  notice = phrases.period(clause.withdrawal_notice, "the day it is notified")
  has_period = clause.wait.reckoning != :same_day
  var drafted: List<Paragraph> = [
    first_paragraph(clause, register),
    Paragraph { text: lapse(clause.on_lapse, clause.has_several_routes(), has_period) },
    Paragraph {
      text: "For a State that ratifies after {triggering_day(has_period)}, this Treaty "
        + "shall enter into force {latecomer}, but not before it has done so under paragraph 1.",
    },
    Paragraph {
      text: "A Party’s withdrawal shall take effect {notice}. A ratification that is withdrawn "
        + "before it has taken effect shall not bind the State.",
    },
  ]
  if clause.allows_named_days { drafted.push(Paragraph { text: naming }) }
  drafted
}

table triggering_day(has_period: Bool) -> Str {
  true  => "the day from which that period runs"
  false => "the day on which the conditions are met under paragraph 1"
}

const naming =
  "A State may, when it ratifies, name that day or a later one as the day from which it "
    + "is to be bound. This Treaty shall then enter into force for that State on the named day, in "
    + "place of the day that paragraph 1 or 3 would give, but not before it has done so under "
    + "paragraph 1. The State shall still count toward the conditions from the day of its ratification."

fn first_paragraph(clause: Clause, register: Register) -> Paragraph {
  floor = clause.not_before.map(day => ", though not before {english.date(day)},") else ""
  start = "This Treaty shall enter into force{floor} "
    + phrases.period(clause.wait, "the first day at the close of which")
  routes = clause.routes()
  if clause.has_several_routes() {
    return Paragraph {
      text: "{start} the States that have ratified it and not withdrawn meet all the conditions of "
        + "any one of the following routes that is then open:",
      alternatives: List.filled_by(routes.size, at => alternative(routes, at, register)),
    }
  }

  if routes[0].conditions.is_empty() {
    return Paragraph { text: "{start} any State has ratified it and not withdrawn." }
  }

  items = requirements(routes[0].conditions, register, ending: ".")
  Paragraph { text: "{start} the States that have ratified it and not withdrawn:", items }
}

fn alternative(routes: [Route], at: Size, register: Register) -> Alternative {
  Route { opens, conditions } = routes[at]
  when = opens.map(day => "from {english.date(day)}") else "at all times"
  asked: List<Condition> = if conditions.is_empty() { [:states(1)] } else { conditions }
  Alternative {
    text: "{phrases.route_title(at)}, open {when}, requires that they:",
    items: requirements(asked, register, ending: if at + 1 < routes.size { "; or" } else { "." }),
  }
}

fn requirements(conditions: [Condition], register: Register, ending: Str) -> List<Text> {
  var items = List<Text>()
  for at, condition in conditions {
    items.push("{requirement(condition, register)}{punctuation(conditions.size - 1 - at, ending)}")
  }

  items
}

table punctuation(items_left: Int, ending: Str) -> Text {
  0 | _ => ending
  1 | _ => "; and"
  _ | _ => ";"
}

fn requirement(condition: Condition, register: Register) -> Text {
  match condition.requirement() {
    :states(count) => "number at least {english.number(count)}"
    :some_of_group(count, group) => "include at least {english.count(count, "{group} State")}"
    :all_of_group(group) => "include every {group} State"
    :named_state(id) => "include {phrases.state_name(id, register)}"
    :portion(portion) => "account for {phrases.comparison(portion.comparison)} {amount(portion)}"
  }
}

fn amount(portion: Portion) -> Text {
  if portion.group is not none { return phrases.portion(portion) }
  "{phrases.share(portion.share)} of the region’s {phrases.measure(portion)}"
}

fn lapse(rule: OnLapse, has_routes: Bool, has_period: Bool) -> Text {
  they = if has_routes { "those of any open route" } else { "they" }
  restart = if has_period { "the period shall run" } else { "paragraph 1 shall apply" }
  outcome = match rule {
    :date_stands => "the date of entry into force shall not be affected"
    :wait_restarts => "{restart} afresh from the day on which {they} are next met"
  }

  if has_routes {
    return "If, before this Treaty enters into force, there ceases to be any open route whose "
      + "conditions are all met, {outcome}."
  }

  "If those conditions cease to be met before this Treaty enters into force, {outcome}."
}

pub fn plain_text(clause: Clause, register: Register) -> Text {
  var text = "{heading}\n"
  for at, paragraph in paragraphs(clause, register) {
    text.add("\n{at + 1}. {paragraph.text}\n")
    for place, item in paragraph.items { text.add("   ({letter(place)}) {item}\n") }
    for route in paragraph.alternatives {
      text.add("   {route.text}\n")
      for place, item in route.items { text.add("      ({letter(place)}) {item}\n") }
    }
  }

  text
}

// Letters the items as CSS does, from a to z and then from aa.
pub fn letter(place: Size) -> Text {
  last = "{Char(u8('a') + u8(place % 26))}"
  if place < 26 { last } else { letter(place / 26 - 1) + last }
}
