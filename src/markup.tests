// Shows each block on a line, with a space between words, labels and marks in <> and references
// in [].
fn outline(source: Str) -> List<Text> {
  parse(source).map(block => {
    words = block.words.map(word => word.map(piece => show(piece)).join(""))
    "{block.style.name}: {words.join(" ")}"
  })
}

fn show(piece: Piece) -> Text {
  match piece {
    :text(text) => text
    :label(name) => "<{name}>"
    :reference(citation) => "[{citation.label}{citation.serial.map(n => "#{n}") else ""}]"
    :index_mark(mark) => "<{mark.kind.name}:{mark.term().main}/{mark.term().sub else ""}>"
    :index => "INDEX"
  }
}

test "blank lines and headings divide the text into blocks" {
  expect outline("\u{feff}# One\r\na  b\r\n\tc\r\n \r\n\r\nd\n## Two\n#3")
    == ["title: One", "paragraph: a b c", "paragraph: d", "heading: Two", "paragraph: #3"]
  expect outline("").is_empty() and outline("\n# \n").is_empty()
}

test "tags may be part of a word" {
  expect outline(`(p.{page:a}-{page:b.2}) x{label:été} {{1,2}`)
    == [`paragraph: (p.[a]-[b.2]) x<été> {1,2}`]
}

test "each \{where:NAME} has a serial number of its own" {
  expect outline(
    "# \{where:a}\n(\{where:a}/\{page:a}/\{where:b}) \{label:c} \{where:a}\n\{\{where:a}"
  ) == ["title: [a#0]", `paragraph: ([a#1]/[a]/[b#2]) <c>[a#3] {where:a}`]
}

test "\{where:NAME} has the same mistakes as \{page:NAME}" {
  (text, mistake) = each(
    (`{where:x`, Mistake.bad_tag),
    (`{where x}`, Mistake.bad_tag),
    (`{where}`, Mistake.bad_tag),
    (`{where:}`, Mistake.bad_name),
    (`{where:a,b}`, Mistake.bad_name),
  )

  expect parse("a\n{text}") fails SyntaxError { line_number: 2, mistake }
}

test "a label may be named in any script" {
  name = each("परिचय", "அறிமுகம்", "น้ำ", "e\u{301}te\u{301}", "図１", "شكل٣")
  expect outline("a\{label:{name}} \{page:{name}}") == ["paragraph: a<{name}> [{name}]"]
}

test "a label that stands alone goes with the nearest word of its block" {
  expect outline(`a {label:x} b`) == ["paragraph: a <x>b"]
  expect outline("# A \{label:x}\nb") == ["title: A<x>", "paragraph: b"]
}

test "a label in a block of its own goes with the next word, or else the last" {
  expect outline("a\n\n\{label:x}\n# B") == ["paragraph: a", "title: <x>B"]
  expect outline("a\n\n\{label:x}") == ["paragraph: a<x>"]
  expect outline(`{label:x}`) == ["paragraph: <x>"]
}

test "Unicode spaces are only kept in a word that can be seen" {
  expect outline("a \u{a0} b \u{200b}\{label:x}\u{3000} c") == ["paragraph: a b <x>c"]
  expect outline("\u{3000}a p.\u{a0}\{page:x}") == ["paragraph: \u{3000}a p.\u{a0}[x]"]
  expect outline("\u{a0}\{page:x}") == ["paragraph: \u{a0}[x]"]
}

test "a direction mark that stands alone is kept, and goes with a word as a label does" {
  expect outline("a \u{2067} b \u{2069}") == ["paragraph: a \u{2067}b\u{2069}"]
}

test "a mistake is reported with its line" {
  for tag in [`{pgae:x}`, `{page:x`, `{page x}`, `{}`, `{`] {
    expect parse("a\n\n{tag}") fails SyntaxError { line_number: 3, mistake: :bad_tag }
  }

  expect parse(`{label:}`) fails SyntaxError { line_number: 1, mistake: :bad_name }
  expect parse(`{page:a,b}`) fails SyntaxError { line_number: 1, mistake: :bad_name }
  expect parse("\{page:a\u{fe0f}}") fails SyntaxError { line_number: 1, mistake: :bad_name }
  expect parse("a\u{1b}b") fails SyntaxError { line_number: 1, mistake: :control_character }
  expect parse(['\n', 0xff]) fails SyntaxError { line_number: 2, mistake: :not_utf8 }
}

test "a term may hold spaces and punctuation, and its spacing is tidied" {
  expect outline("a\{index: \tDarcy,  Henry\t(d. 1858): ! law\u{c}of\r}b c")
    == ["paragraph: a<here:Darcy, Henry (d. 1858):/law of>b c"]
  expect outline("\{index:\u{a0}a \u{a0} b} c") == ["paragraph: <here:\u{a0}a \u{a0} b/>c"]
}

test "a doubled brace doesn't begin an index mark" {
  expect outline(`{{index:a  b} {{{index:c d}`) == [`paragraph: {index:a b} {<here:c d/>`]
}

test "spans may overlap, and may be opened again once they're closed" {
  expect outline(
    `{index-from:a}{index-from:a!b}x{index-to: a }{index-from:a}{index-to:a ! b}{index-to:a}`
  ) == ["paragraph: <from:a/><from:a/b>x<to:a/><from:a/><to:a/b><to:a/>"]
}

test "the index is a paragraph of its own, for labels and marks too" {
  expect outline("a \{label:x}\n \{index}\u{a0}\r\n\{label:y}\nb")
    == ["paragraph: a<x>", "index: INDEX", "paragraph: <y>b"]
  expect outline("a\n\n\{label:x}\n\{index}\n\{index:y}")
    == ["paragraph: a", "index: <x>INDEX<here:y/>"]
  expect outline(`{{index}`) == [`paragraph: {index}`]
}

test "the index can't share its line" {
  line = each(`a {index}`, `{index}.`, `# {index}`, `{label:x} {index}`, `{index} {index}`)
  expect parse("a\n{line}") fails SyntaxError { line_number: 2, mistake: :index_not_alone }
}

test "a mistake in an index mark is reported with its line" {
  (text, mistake) = each(
    (`{index:}`, Mistake.empty_term),
    ("\{index: \t}", Mistake.empty_term),
    (`{index:!b}`, Mistake.empty_term),
    (`{index-from:a! }`, Mistake.empty_term),
    (`{index:a!b!c}`, Mistake.second_subterm),
    (`{index:a {{b}`, Mistake.brace_in_term),
    (`{index:a {label:b}`, Mistake.brace_in_term),
    ("\{index:a\nb}", Mistake.unclosed_mark),
    ("\{index:a\u{1b}}", Mistake.control_character),
    (`{index a}`, Mistake.bad_index_mark),
    (`{index-of:a}`, Mistake.bad_index_mark),
    (`{index-to:a}{index-from:a}`, Mistake.span_not_open),
    (`{index-from:a}{index-to:A}`, Mistake.span_not_open),
    (`{index-from: open}`, Mistake.span_already_open),
    ("\{index-from:a}\n\{index-from:b}", Mistake.span_never_closed),
  )

  expect parse("\{index-from:open}a\n\n{text}\n\{index-to:open}") fails SyntaxError {
    line_number: 3,
    mistake,
  }
}

test "a form feed can't forge a page break" { expect outline("a\u{c}b") == ["paragraph: a b"] }

test "any bytes are either read or refused" (source: List<u8>) {
  blocks = parse(source) catch _ { return }
  expect blocks.all(block => not block.words.is_empty())
}

table Glyph          | source: Str | is_seen: Bool {
  space              | " "         | false
  no_break_space     | "\u{a0}"    | false
  ideographic_space  | "\u{3000}"  | false
  line_separator     | "\u{2028}"  | false
  zero_width_space   | "\u{200b}"  | false
  joiner             | "\u{200d}"  | false
  byte_order_mark    | "\u{feff}"  | false
  direction_mark     | "\u{200f}"  | false
  arabic_letter_mark | "\u{61c}"   | false
  isolate            | "\u{2067}"  | false
  variation_selector | "\u{fe0f}"  | false
  annotation_anchor  | "\u{fff9}"  | false
  hieroglyph_joiner  | "\u{13430}" | false
  soft_hyphen        | "\u{ad}"    | false
  hangul_filler      | "\u{3164}"  | false
  blank_braille      | "\u{2800}"  | false
  letter             | "a"         | true
  comma              | ","         | true
  accent             | "\u{301}"   | true
  arabic_number_sign | "\u{600}"   | true
}

type Glyphs = List<Glyph> where it.size <= 3

test "a mark is read exactly when its term and subterm each have something to see" (
  main: Glyphs,
  sub: Glyphs?,
) {
  parts: List<Glyphs> = if sub is some(glyphs) { [main, glyphs] } else { [main] }
  written = parts.map(part => part.map(glyph => glyph.source).join("")).join("!")
  kind = each(Kind.all)
  mark = "\{{kind.keyword}:{written}}"
  if parts.all(part => part.any(glyph => glyph.is_seen)) {
    var next_serial: Size = 0
    expect parse_word(mark, edit next_serial) == [Piece.index_mark(IndexMark { kind, written })]
  } else {
    expect parse("a\nb{mark}") fails SyntaxError { line_number: 2, mistake: :empty_term }
  }
}

test "a message that says what's expected names the tag that was mistyped" {
  index_marks = Kind.all.map(kind => "\{{kind.keyword}:TERM}")
  tags: List<Text> = [`{label:NAME}`, `{page:NAME}`, `{where:NAME}`, `{index}`]
  for meant in tags + index_marks {
    for at in 1..meant.size {
      // One character is added, dropped or replaced.
      for (typo, dropped) in [("X", 0), (" ", 0), ("", 1), ("X", 1), (" ", 1)] {
        _ = parse("{meant[..at]}{typo}{meant[at + dropped..]}") catch SyntaxError(e) {
          message = "{e.mistake.message}"
          if message.starts_with("expected") { expect message.contains(meant) }
          continue
        }
      }
    }
  }
}
