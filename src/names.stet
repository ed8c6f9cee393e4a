// Students' names and paintings' titles, as the organizer types them.
import unicode

pub type Name = Text where is_printable(it), "must be one line of text, and not blank"

fn is_printable(text: Str) -> Bool {
  for char in text.chars {
    if char.is_unsafe_to_print() { return false }
  }

  not unicode.trim(text).is_empty()
}

// Two spellings are one name if they have the same words, apart from case, how an accent, an
// apostrophe or a quote was typed, and characters that can't be seen. Otherwise a slip of the
// keyboard would make one student into two, with a place and a vote each. It matters where a word
// ends, since Paul A isn't Paula.
pub fn is_same(a: Str, b: Str) -> Bool { key(a) == key(b) }

pub fn key(name: Str) -> Text {
  claim never panics
  claim terminates

  var visible = ""
  for char in name.chars {
    if not unicode.is_default_ignorable(char) { visible.push_char(char) }
  }

  // Quotes come last, since folding the case turns U+0149 into an apostrophe and an n.
  folded = unicode.name_key(unicode.words(visible).join(" "))
  var plain = ""
  for char in folded.chars { plain.push_char(straightened(char)) }
  plain
}

table straightened(char: Char) -> Char {
  '\u{2018}' or '\u{2019}' or '\u{2bc}' => '\''
  '\u{201c}' or '\u{201d}'              => '"'
  else                                  => char
}

expect is_same("Mary Ann", " mary  ANN ")
expect is_same("Zo\u{eb}", "Zoe\u{308}")
expect is_same("Mary Ann", "\u{feff}Mary\u{a0}A\u{200b}nn")
expect is_same("Bly \u{149} Dag", "Bly 'n Dag")
expect not is_same("O'Brien", "OBrien")
expect not is_same("Zo\u{eb}", "Zoe")
expect Name.of(" ") is none and Name.of("Ann\nBea") is none and Name.of("Ann") is not none
