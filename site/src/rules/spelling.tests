import ./register { NameTaken, Profile }
import ./treaty { Treaty }

table Blank | typed: Str {
  space     | " "
  tab       | "\t"
  no_break  | "\u{a0}"
  narrow    | "\u{202f}"
  em        | "\u{2003}"
}

table Unseen    | typed: Str {
  soft_hyphen   | "\u{ad}"
  zero_width    | "\u{200b}"
  left_to_right | "\u{200e}"
  joiner        | "\u{2060}"
  byte_order    | "\u{feff}"
}

data Disguise { is_upper: Bool, unseen: Unseen?, blank: Blank, more_blanks: List<Blank> }

// Types "Isle of Ré" with a disguise for each character.
fn disguised(disguises: [Disguise]) -> Text {
  var typed = ""
  for at, piece in ["I", "s", "l", "e", " ", "o", "f", " ", "R", "é"] {
    Disguise { is_upper, unseen, blank, more_blanks } = disguises[at]
    if piece == " " {
      typed.add("{blank.typed}{more_blanks.map(it => it.typed).join("")}")
    } else {
      typed.add(if is_upper { unicode.upper(piece) } else { unicode.lower(piece) })
    }

    typed.add(unseen?.typed else "")
  }

  typed
}

test "however a name is typed, it's the state or the group that's already listed" (
  first: [Disguise; 10],
  second: [Disguise; 10],
) {
  (listed, typed) = (disguised(first), disguised(second))
  var draft = Treaty.blank()
  _ = draft.register.add_state(Profile { name: listed, population: 1, groups: [listed] })
  other = draft.register.add_state(Profile { name: "Other", population: 1 })
  again = Profile { name: typed, population: 1 }
  expect draft.register.add_state(again) fails NameTaken { .. }
  expect draft.register.amend_state(other, again) fails NameTaken { .. }
  expect draft.spell_groups([typed]) == [listed]
}

test "names that a reader can tell apart are different" {
  expect key_of("Isle of Ré")
    != key_of(each("Isle of Re", "Isleof Ré", "Isle-of-Ré", "Isle of Ré 2"))
}

test "in a treaty that was saved with two spellings of a group, a state keeps the one it's given" {
  groups: List<Text> = ["coastal", "coast\u{ad}al"]
  var draft = Treaty.blank()
  _ = draft.register.add_state(Profile { name: "A", population: 1, groups })
  for group in groups { expect draft.spell_groups([group]) == [group] }
}
