// The marks that put a page in the index, and the terms that they name.

pub table Kind | keyword: Str {
  here         | "index"
  from         | "index-from"
  to           | "index-to"
}

// `written` is all that follows the colon.
pub data IndexMark { kind: Kind, written: Text }

pub data Term { main: Text, sub: Text? = none }

pub fn IndexMark.term(self) -> Term {
  (main, sub) = @written.cut('!')
  Term { main: single_spaced(main), sub: sub.map(text => single_spaced(text)) }
}

fn single_spaced(text: Str) -> Text { text.words().list().join(" ") }
