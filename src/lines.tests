const label_page = Folio { number: 12, numerals: :arabic }

// Breaks one paragraph at 20 columns, on page 12. That's where x is too, and its references take
// `reserved` columns.
fn broken(source: Str, reserved: Int = 2) -> List<Text> {
  var inserts = Map<Citation, Insert>()
  for citation in [Citation { label: "x" }, Citation { label: "x", serial: 0 }] {
    inserts[citation] = Insert { folio: label_page, slot: Slot { width: reserved } }
  }

  break_into_lines(markup.parse(source)[0].words, 20, inserts)
    .map(line => { line.items.map(item => show(item)).join("") })
}

fn show(item: Item) -> Text {
  match item {
    :text(text) | :entry(text) | :underline(text) => text
    :index => "<index>"
    :label(name) => "<{name}>"
    :index_mark(mark) => "<{mark.written}>"
    :reference(reference) => reference.citation.words(reference.folio, label_page)
    :line_end => "\n"
  }
}

test "a line takes as many words as fit" {
  expect broken("123456789 1234567890 a") == ["123456789 1234567890", "a"]
  expect broken("1234567890 1234567890 a") == ["1234567890", "1234567890 a"]
}

test "a label takes no room, and moves with its word" {
  expect broken(`123456789 {label:a} 1234567890 {label:b} c`) == ["123456789 <a>1234567890", "<b>c"]
}

test "a word that takes no room still has a space on each side" {
  expect broken("a \u{301} b") == ["a \u{301} b"]
}

test "space that's reserved for a reference is left at the end of its line" {
  expect broken(`See page {page:x}, at once`) == ["See page 12, at once"]
  expect broken(`See page {page:x}, at once`, reserved: 3) == ["See page 12, at", "once"]
}

test "a word that's wider than the page is cut, but not inside a page number" {
  expect broken("a {"x".repeat(25)} b") == ["a", "x".repeat(20), "xxxxx b"]
  expect broken("{"x".repeat(19)}\{page:x}.") == ["x".repeat(19), "12."]
}

test "the words of a \{where:NAME} stay together, and with any word that they touch" {
  expect broken(`1234567890 {where:x}`, reserved: 9) == ["1234567890 this page"]
  expect broken(`12345678901 {where:x}`, reserved: 9) == ["12345678901", "this page"]
  expect broken(`123456789 ({where:x})`, reserved: 9) == ["123456789", "(this page)"]
  expect broken("{"x".repeat(15)}\{where:x}.", reserved: 9) == ["x".repeat(15), "this page."]
}

test "widths are in columns, and an accent stays with its letter" {
  expect broken("本".repeat(11)) == ["本".repeat(10), "本"]
  expect broken("e\u{301}".repeat(21)) == ["e\u{301}".repeat(20), "e\u{301}"]
}

test "a label stays with a word that's cut" {
  long = "x".repeat(20)
  expect broken("a \{label:a}{long}\{label:b}y\{label:c}") == ["a", "<a>{long}<b>", "y<c>"]
}

test "a label stays with a single character that's wider than the page" {
  wide = "\u{1100}".repeat(11)
  expect broken("\{label:a}{wide}\{label:b} c") == ["<a>{wide}<b>", "c"]
}
