// The marks that put a page in the index, and the terms that they name.
import unicode

pub table Kind | keyword: Str {
  here         | "index"
  from         | "index-from"
  to           | "index-to"
}

// `written` is all that follows the colon.
pub data IndexMark { kind: Kind, written: Text }

pub data Term { main: Text, sub: Text? = none }

pub fn IndexMark.term(self) -> Term {
  (main, sub) = @written.cut('!')
  Term { main: single_spaced(main), sub: sub.map(text => single_spaced(text)) }
}

// Returns true if its term or its subterm has nothing that a reader can see.
pub fn IndexMark.is_empty(self) -> Bool {
  @written.split('!').any(part => part.chars.all(shows_nothing))
}

// A term has to be read, so this goes by ink, where `markup.is_space_or_zero_width` goes by room.
// Those that Unicode calls ignorable include direction marks and most zero-width characters. The
// ranges are the rest of those, and U+2800 is Braille's blank.
fn shows_nothing(char: Char) -> Bool {
  char.is_space()
    or unicode.is_default_ignorable(char)
    or char is '\u{fff9}'..='\u{fffb}' | '\u{13430}'..='\u{1343f}' | '\u{2800}'
}

fn single_spaced(text: Str) -> Text { text.words().list().join(" ") }

// A term comes before its subterms, since no subterm is empty.
pub fn Term.sort_key(self) -> (Text, Text, Text, Text) {
  sub = @sub else ""
  (plain(@main), @main, plain(sub), sub)
}

// Leaves out case and accents. Composing again puts Hangul's syllables back where Unicode has them.
fn plain(text: Str) -> Text {
  var letters = ""
  for char in unicode.nfd(text).chars {
    if not is_accent(char) { letters.push_char(char) }
  }

  unicode.nfc(unicode.fold_simple(letters))
}

// An accent goes on any script's letters. A vowel sign has a script of its own, except in Arabic.
fn is_accent(char: Char) -> Bool {
  unicode.category(char) is :nonspacing_mark and unicode.script(char) is :inherited
}
