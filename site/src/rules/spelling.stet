// When two names, of states or of groups, are the same name.
import unicode

// Names have the same key if they differ only in case, in spacing, or in characters that don't
// show. A page draws any run of spaces as one, and a word processor leaves soft hyphens in text.
pub fn key_of(name: Str) -> Text { without_unseen(unicode.name_key(name)) }

fn without_unseen(text: Str) -> Text {
  var shown = ""
  for char in text.chars {
    if not unicode.is_default_ignorable(char) { shown.push_char(char) }
  }

  unicode.words(shown).join(" ")
}
