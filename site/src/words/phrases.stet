// The parts of a clause, in words.
import ../rules/calendar { Period }
import ../rules/condition { Comparison, Share }
import ../rules/register { Register, StateId }
import ./english

pub const named_shares: List<(Text, Share)> = [
  ("one quarter", Share { parts: 1, whole: 4 }),
  ("one third", Share { parts: 1, whole: 3 }),
  ("half", Share { parts: 1, whole: 2 }),
  ("two thirds", Share { parts: 2, whole: 3 }),
  ("three quarters", Share { parts: 3, whole: 4 }),
]

pub fn share(value: Share) -> Text {
  if named_shares.first_where(it => it.1 == value) is some((name, _)) { return name }
  if value.whole == 100 { "{value.parts} per cent" } else { "{value.parts}/{value.whole}" }
}

pub table comparison(value: Comparison) -> Str {
  :at_least  => "at least"
  :more_than => "more than"
}

// Gives "three months after" and then `origin`, which names a day.
pub fn period(value: Period, origin: Str) -> Text {
  months = english.count(value.length, "month")
  match value.reckoning {
    :same_day => "on {origin}"
    :days => "{english.count(value.length, "day")} after {origin}"
    :months => "{months} after {origin}"
    :month_start => "on the first day of the month following the expiry of {months} from {origin}"
  }
}

pub fn state_name(id: StateId, register: Register) -> Text {
  register.state(id)?.profile.name else "a State that isn’t listed"
}
