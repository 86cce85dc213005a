// What the rules have found, in words.
import ../rules/effects { Effect }
import ../rules/register { Entry }
import ../rules/calendar { Span }
import ../rules/terms { Basis }
import ./english { date }

pub fn entry(value: Entry) -> Text {
  "{value.action.kind.label} by {value.name} on {date(value.action.day)}"
}

pub fn effect(value: Effect) -> Text {
  match value {
    :signature_only => "Doesn’t count: a signature isn’t a ratification."
    :already_counted => "No effect: this State is already counted."
    :nothing_to_withdraw => "No effect: there is no ratification to withdraw."
    :counts => "Counts toward the conditions."
    :triggers(start) => "Completes the conditions. The treaty takes effect on {date(start)}."
    :joins(from) => "A latecomer’s ratification, which takes effect on {date(from)}."
    :never_joins => "Withdrawn before it took effect."
    :takes_back => "Takes the ratification back before it has taken effect."
    :leaves(until) => "Gives notice, which releases the State on {date(until)}."
  }
}

pub table basis(value: Basis) -> Text {
  :original  => "General start date"
  :latecomer => "Latecomer’s own date"
  :held_back => "Latecomer, held to the general date"
}

pub fn span(value: Span) -> Text {
  end = value.until.map(day => " until {date(day)}") else ""
  "from {date(value.from)}{end}"
}
