// Builds a register that's written out in the source.
import ../rules/calendar { day_of }
import ../rules/history { Kind }
import ../rules/register { Profile, Register, StateId }

// A day, a state's name, and what it did.
pub type Line = (Text, Text, Kind)

pub fn register_of(states: [Profile], lines: [Line]) -> Register {
  var register = Register()
  for profile in states {
    _ = register.add_state(profile) catch _ { panic("a state is listed twice") }
  }

  for (day, name, kind) in lines { register.record(id_of(name, register), kind, day_of(day)) }

  register
}

pub fn id_of(name: Str, register: Register) -> StateId {
  register.states.first_where(it => it.profile.name == name)?.id else panic("no such state")
}
