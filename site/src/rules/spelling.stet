// When two names, of states or of groups, are the same name.
import unicode

// Names have the same key if they differ only in case, in spacing, in characters that don't show,
// or in the style of an apostrophe or a dash. A page draws any run of spaces as one, and a word
// processor leaves soft hyphens in text and restyles its punctuation.
pub fn key_of(name: Str) -> Text { as_read(unicode.name_key(name)) }

fn as_read(text: Str) -> Text {
  var shown = ""
  for char in text.chars {
    if not unicode.is_default_ignorable(char) { shown.push_char(plain(char)) }
  }

  unicode.words(shown).join(" ")
}

fn plain(char: Char) -> Char {
  match char {
    '\u{2018}' | '\u{2019}' | '\u{2bc}' => '\''               // ‘ ’ ʼ
    '\u{2010}' | '\u{2011}' | '\u{2013}' | '\u{2014}' => '-'  // ‐ ‑ – —
    else => char
  }
}
