import json
import ./register { NameTaken, Profile }
import ./treaty { Treaty }
import ./treaty_file { Flaw }

table Blank | typed: Str {
  space     | " "
  tab       | "\t"
  no_break  | "\u{a0}"
  narrow    | "\u{202f}"
  em        | "\u{2003}"
}

table Unseen    | typed: Str {
  soft_hyphen   | "\u{ad}"
  zero_width    | "\u{200b}"
  left_to_right | "\u{200e}"
  joiner        | "\u{2060}"
  byte_order    | "\u{feff}"
}

table Apostrophe | typed: Str {
  straight       | "'"
  opening        | "\u{2018}"
  closing        | "\u{2019}"
  modifier       | "\u{2bc}"
}

table Dash     | typed: Str {
  hyphen_minus | "-"
  hyphen       | "\u{2010}"
  no_break     | "\u{2011}"
  en           | "\u{2013}"
  em           | "\u{2014}"
}

data Disguise {
  is_upper: Bool,
  unseen: Unseen?,
  blank: Blank,
  more_blanks: List<Blank>,
  apostrophe: Apostrophe,
  dash: Dash,
}

// Types "L'Isle of Ré-d'Or-Sud" with a disguise for each character.
fn disguised(disguises: [Disguise]) -> Text {
  var typed = ""
  for at, piece in unicode.graphemes("L'Isle of Ré-d'Or-Sud").list() {
    Disguise { is_upper, unseen, blank, more_blanks, apostrophe, dash } = disguises[at]
    if piece == " " {
      typed.add("{blank.typed}{more_blanks.map(it => it.typed).join("")}")
    } else if piece == "'" {
      typed.add(apostrophe.typed)
    } else if piece == "-" {
      typed.add(dash.typed)
    } else {
      typed.add(if is_upper { unicode.upper(piece) } else { unicode.lower(piece) })
    }

    typed.add(unseen?.typed else "")
  }

  typed
}

test "however a name is typed, it's the state or the group that's already listed" (
  first: [Disguise; 21],
  second: [Disguise; 21],
) {
  (listed, typed) = (disguised(first), disguised(second))
  var draft = Treaty.blank()
  _ = draft.register.add_state(Profile { name: listed, population: 1, groups: [listed] })
  other = draft.register.add_state(Profile { name: "Other", population: 1 })
  again = Profile { name: typed, population: 1 }
  expect draft.register.add_state(again) fails NameTaken { .. }
  expect draft.register.amend_state(other, again) fails NameTaken { .. }
  expect draft.spell_groups([typed]) == [listed]
}

test "however its names are typed, a file can't have a state or a group twice" (
  first: [Disguise; 21],
  second: [Disguise; 21],
) {
  (one, other) = (disguised(first), disguised(second))
  var draft = Treaty.blank()
  _ = draft.register.add_state(Profile { name: one, population: 1, groups: [one] })
  _ = draft.register.add_state(Profile { name: "Name", population: 1, groups: ["group"] })
  sound = treaty_file.text_of(draft)
  expect treaty_file.parse(sound) == draft
  expect treaty_file.parse(sound.replace(`"Name"`, json.encode(other))) fails _
  if one != other {
    expect treaty_file.parse(sound.replace(`"group"`, json.encode(other))) fails Flaw.group_twice(
      _, _,
    )
  }
}

// This range has the Latin, Greek and Cyrillic letters, and the general punctuation.
test "the apostrophes match each other, as do the dashes, and nothing else matches either" {
  chars = List.filled_by(0x2400, code => Char(code))
  for marks in [Apostrophe.all.map(it => "{it.typed}"), Dash.all.map(it => "{it.typed}")] {
    wanted = key_of("a{marks[0]}b")
    expect chars.filter(char => key_of("a{char}b") == wanted).map(char => "{char}")
      == marks.sorted()
  }
}

test "names that a reader can tell apart are different" {
  expect key_of("Isle of Ré")
    != key_of(each("Isle of Re", "Isleof Ré", "Isle-of-Ré", "Isle of Ré 2"))
}

test "in a treaty that was saved with two spellings of a group, a state keeps the one it's given" {
  groups: List<Text> = ["coastal", "coast\u{ad}al"]
  var draft = Treaty.blank()
  _ = draft.register.add_state(Profile { name: "A", population: 1, groups })
  for group in groups { expect draft.spell_groups([group]) == [group] }
}
