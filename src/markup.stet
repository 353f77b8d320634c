// Reads a chapter's plain text into headings and paragraphs, with their labels, references and
// index marks. Anything in braces is a tag, and only those that list a page in the index are marks.
import unicode
import ./citations { Citation }
import ./ink { Ink, spaceless }
import ./terms { IndexMark, Kind, Term }

pub type Piece = text(Str) | label(Str) | reference(Citation) | index_mark(IndexMark) | index

// Pieces with no space between them, which stay on one line if they can.
pub type Word = List<Piece>

// The index's block has one word, which is `:index` and whatever goes with its first or last word.
pub type Style = title | heading | paragraph | index
pub data Block { style: Style, words: List<Word> }

pub table Mistake   | message: LogLine {
  not_utf8          | "the text isn't UTF-8"
  control_character | "the text has a control character"
  bad_tag           | "expected \{label:NAME}, \{page:NAME}, \{where:NAME}, \{index:TERM}, \{index-from:TERM}, \{index-to:TERM}, \{index}, or \{\{ for a brace"
  bad_name          | "a label's name is made of letters, digits, '-', '_' and '.'"
  bad_index_mark    | "expected \{index:TERM}, \{index-from:TERM} or \{index-to:TERM}, or \{index} on a line of its own"
  unclosed_mark     | "an index mark has to be closed on its line"
  empty_term        | "an index term or subterm is empty"
  second_subterm    | "an index term can only have one '!'"
  brace_in_term     | "an index term can't have a '\{'"
  span_not_open     | "this \{index-to:TERM} has no open \{index-from:TERM}"
  span_already_open | "this \{index-from:TERM} is already open"
  span_never_closed | "this \{index-from:TERM} has no \{index-to:TERM} in its chapter"
  index_not_alone   | "\{index} has to be on a line of its own"
}

pub data SyntaxError { line_number: Int, mistake: Mistake }

type Parser {
  blocks: List<Block> = [],
  // The words of the block that's being read.
  words: List<Word> = [],
  // Labels, marks and invisible characters that stood alone, and are waiting for a word.
  loose: List<Piece> = [],
  line_number: Int = 0,
  // The line on which each open span began.
  open_spans: Map<Term, Int> = Map(),
  next_serial: Size = 0,
}

// What the author wrote, without its spacing and the signs that begin its headings.
pub spec fn wording(source: [u8]) -> [u8] {
  (source.strip_prefix("\u{feff}") else source).parts('\n').flat_map(line => wording_of_line(line))
}

spec fn wording_of_line(line: [u8]) -> [u8] {
  if line.starts_with("# ") { return unspaced(line[2..]) }
  if line.starts_with("## ") { return unspaced(line[3..]) }
  if is_all_blank(line) { return [] }
  if line.utf8() is some(text) and is_index_line(text) { "\{index}".bytes } else { unspaced(line) }
}

spec fn is_all_blank(text: [u8]) -> Bool {
  every char in utf8_chars(text) { is_blank_char(char) }
}

spec fn unspaced(line: [u8]) -> [u8] {
  if line.utf8() is some(text) and split_words(text) returns words {
    return words.flat_map(word => wording_of_word(word))
  }

  line
}

// Unicode's other spaces are only spacing too, unless they're part of a word that can be seen.
spec fn wording_of_word(word: [u8]) -> [u8] {
  if takes_room(word) { spaceless(word) } else { without_spacing(word) }
}

// The word has a reference, a doubled brace, or any text but spaces and zero-width characters.
spec fn takes_room(word: [u8]) -> Bool {
  decreases word.size

  (plain, after_brace) = word.cut('{')
  if plain.utf8() is some(text) and makes_a_word(:text(text)) { return true }
  opened = after_brace else return false
  if opened.starts_with("\{") { return true }
  (tag, some(after)) = opened.cut('}') else return false
  tag.starts_with("page:") or tag.starts_with("where:") or takes_room(after)
}

// The word's tags, and any text between them that isn't blank.
spec fn without_spacing(word: [u8]) -> [u8] {
  decreases word.size

  (plain, after_brace) = word.cut('{')
  opened = after_brace else return unless_spacing(plain)
  (tag, some(after)) = opened.cut('}') else return spaceless(word)
  unless_spacing(plain) + "\{".bytes + spaceless(tag) + "}".bytes + without_spacing(after)
}

spec fn unless_spacing(plain: [u8]) -> [u8] {
  if plain.utf8() is some(text) and is_spacing(:text(text)) { [] } else { spaceless(plain) }
}

spec fn ink_so_far(parser: Parser) -> [Ink] {
  ink.of_blocks(parser.blocks) + ink.of_words(parser.words) + ink.of_word(parser.loose)
}

spec fn read_so_far(parser: Parser) -> [u8] { ink.spelled(ink_so_far(parser)) }

pub fn parse(source: [u8]) -> List<Block> {
  // Every character, label and reference that was written is in the blocks, once and in order.
  claim if succeeds { ink.spelled(ink.of_blocks(result)) == wording(source) }

  var parser = Parser {}
  for line in (source.strip_prefix("\u{feff}") else source).split('\n') {
    invariant read_so_far(parser) + _rest.remaining().flat_map(left => wording_of_line(left))
      == wording(source)

    parser.line_number += 1
    parser.add_line(line) catch mistake {
      fail SyntaxError { line_number: parser.line_number, mistake }
    }
  }

  if parser.open_spans.values().min() is some(line_number) {
    fail SyntaxError { line_number, mistake: :span_never_closed }
  }

  parser.finish()
}

fn Parser.add_line(edit self, bytes: [u8]) {
  from bytes
  claim if succeeds {
    read_so_far(self) == read_so_far(old self) + wording_of_line(bytes)
  }

  line = bytes.utf8() else fail Mistake.not_utf8
  if line.strip_prefix("# ") is some(title) {
    @add_heading(:title, title)
  } else if line.strip_prefix("## ") is some(heading) {
    @add_heading(:heading, heading)
  } else if line.is_blank() {
    @end_block(:paragraph)
  } else if is_index_line(line) {
    @add_index()
  } else {
    @add_words(line)
  }
}

fn is_index_line(line: Str) -> Bool {
  // `wording` lets the rest of such a line go, so it must never hold more than spaces.
  claim if result {
    line.bytes.find('{') is some(at)
      and is_all_blank(line.bytes[..at])
      and line.bytes[at + 1..].strip_prefix("index}") is some(tail)
      and is_all_blank(tail)
  }

  (before, some(after)) = line.cut('{') else return false
  before.is_blank() and after.strip_prefix("index}") is some(rest) and rest.is_blank()
}

fn Parser.add_index(edit self) {
  claim read_so_far(self) == read_so_far(old self) + "\{index}".bytes

  @end_block(:paragraph)
  @words.push(replace(edit @loose, []) + [Piece.index])
  @end_block(:index)
  prove ink_so_far(self) == ink_so_far(old self) + [Ink.index]
}

fn Parser.add_heading(edit self, style: Style, line: Str) {
  from line
  claim if succeeds { read_so_far(self) == read_so_far(old self) + unspaced(line) }

  @end_block(:paragraph)
  @add_words(line)
  @end_block(style)
}

fn Parser.add_words(edit self, line: Str) {
  from line
  claim if succeeds { read_so_far(self) == read_so_far(old self) + unspaced(line) }

  texts = split_words(line)
  for i, text in texts {
    invariant read_so_far(self)
      == read_so_far(old self) + texts[..i].flat_map(done => wording_of_word(done))

    var word = parse_word(text, edit @next_serial)
    track_spans(edit @open_spans, word, @line_number)
    is_word = word.any(makes_a_word)
    if not is_word { word = word.filter(piece => not is_spacing(piece)) }

    spec with_word = ink_so_far(self) + ink.of_word(word)
    if is_word { @words.push(replace(edit @loose, []) + word) } else { @loose.append(word) }

    // This makes the invariant quick to prove.
    prove ink_so_far(self) == with_word
  }
}

// Splits a line at its spaces, apart from those in an index mark.
fn split_words(line: Str) -> List<Str> {
  // `wording` is made of these words, so they must have all of the line but its spaces.
  claim result.flat_map(word => solid(word)) == solid(line)

  var words = List<Str>(), rest = line.trim_start()
  while not rest.is_empty() {
    invariant words.flat_map(word => solid(word)) + solid(rest) == solid(line)
    decreases rest.size

    size = first_word_size(rest)
    words.push(rest[..size])
    rest = rest[size..].trim_start()
  }

  words
}

spec fn solid(text: [u8]) -> [u8] { text.filter(byte => not byte.is_space()) }

fn first_word_size(text: [u8]) -> Size {
  claim result <= text.size
  claim if text.first() is some(byte) and not byte.is_space() { result > 0 }

  var at = 0
  while at < text.size and not text[at].is_space() {
    if text[at] != '{' {
      at += 1
    } else if text[at..].starts_with("\{index") {
      at += text[at..].find_or_end('}')
    } else {
      at += if text[at..].starts_with("\{\{") { 2 } else { 1 }
    }
  }

  at
}

fn track_spans(edit open_spans: Map<Term, Int>, word: Word, line_number: Int) {
  for piece in word {
    :index_mark(mark) = piece else continue
    match mark.kind {
      :here => {}
      :from => {
        if open_spans.has(mark.term()) { fail Mistake.span_already_open }
        open_spans[mark.term()] = line_number
      }
      :to => if open_spans.swap_remove(mark.term()) is none { fail Mistake.span_not_open }
    }
  }
}

// A label has to go with something that has a place on the page.
fn makes_a_word(piece: Piece) -> Bool {
  match piece {
    :text(text) => not text.chars.all(is_space_or_zero_width)
    :label(_) | :index_mark(_) => false
    :reference(_) | :index => true
  }
}

// This leaves out some that `terms.shows_nothing` has. Braille's blank takes a column of its line,
// so in the text it's a word, though nobody could look it up in the index.
fn is_space_or_zero_width(char: Char) -> Bool {
  char.is_space() or (unicode.is_default_ignorable(char) and unicode.char_width(char) == 0)
}

// Other invisible characters are kept, since a direction mark affects the text around it.
fn is_spacing(piece: Piece) -> Bool {
  // `wording` lets these pieces go, so they must never hold more than spaces.
  claim if result {
    piece is :text(text) and every char in utf8_chars(text) { is_blank_char(char) }
  }

  piece is :text(text) and text.is_blank()
}

// Labels at the end of a block belong to its last word. If it has none, they wait for the next one.
fn Parser.end_block(edit self, style: Style) {
  claim ink_so_far(self) == ink_so_far(old self) and @words.is_empty()

  if @words.is_empty() { return }
  @words[@words.size - 1].append(replace(edit @loose, []))
  @blocks.push(Block { style, words: replace(edit @words, []) })
}

fn Parser.finish(take self) -> List<Block> {
  claim ink.of_blocks(result) == ink_so_far(old self)

  @end_block(:paragraph)
  if not @loose.is_empty() {
    if edit @blocks.last() is some(block) {
      block.words[block.words.size - 1].append(@loose)
    } else {
      @blocks.push(Block { style: :paragraph, words: [@loose] })
    }
  }

  @blocks
}

// Each {where:NAME} takes the `next_serial`.
fn parse_word(text: Str, edit next_serial: Size) -> Word {
  claim if succeeds { spelling(result) == spaceless(text) }

  // The pieces show which of the word's spaces `wording` lets go.
  claim if succeeds { result.any(makes_a_word) == takes_room(text) }
  claim if succeeds and not takes_room(text) {
    spelling_without_spacing(result) == without_spacing(text)
  }

  for char in text.chars {
    if char is '\t' | '\r' | '\u{c}' { continue }  // These are spaces, in an index mark.
    if char is '\u{0}'..='\u{1f}' | '\u{7f}'..='\u{9f}' { fail Mistake.control_character }
  }

  var pieces = List<Piece>(), rest = text
  loop {
    invariant spelling(pieces) + spaceless(rest) == spaceless(text)
    invariant (pieces.any(makes_a_word) or takes_room(rest)) == takes_room(text)
    invariant takes_room(text)
      or spelling_without_spacing(pieces) + without_spacing(rest) == without_spacing(text)

    (plain, after_brace) = rest.cut('{')
    proof is_spelled_as_it_is(plain)
    spec with_plain = spelling_without_spacing(pieces) + unless_spacing(plain)
    if not plain.is_empty() { pieces.push(:text(plain)) }
    prove spelling_without_spacing(pieces) == with_plain
    prove spelling(pieces) + spaceless(rest.bytes[plain.size..]) == spaceless(text)
    opened = after_brace else return pieces
    prove spelling(pieces) + "\{".bytes + spaceless(opened) == spaceless(text)
    if opened.strip_prefix("\{") is some(after) {
      pieces.push(:text("\{"))
      prove ink.spelled(ink.of_text("\{")) == "\{\{".bytes
      prove spelling(pieces) + spaceless(after) == spaceless(text)
      rest = after
    } else {
      (tag, some(after)) = opened.cut('}') else {
        fail if opened.starts_with("index") { Mistake.unclosed_mark } else { Mistake.bad_tag }
      }

      prove opened.bytes == tag.bytes + "}".bytes + after.bytes
      pieces.push(parse_tag(tag, edit next_serial))
      prove spelling_without_spacing(pieces) == with_plain + spelling([pieces[pieces.size - 1]])
      prove spelling(pieces) + spaceless(after) == spaceless(text)
      rest = after
    }
  }
}

spec fn spelling(word: [Piece]) -> [u8] { ink.spelled(ink.of_word(word)) }

spec fn spelling_without_spacing(word: [Piece]) -> [u8] {
  spelling(word.filter(piece => not is_spacing(piece)))
}

proof fn is_spelled_as_it_is(plain: [u8]) {
  claim if not plain.has('{') { ink.spelled(ink.of_text(plain)) == spaceless(plain) }
}

fn parse_tag(tag: Str, edit next_serial: Size) -> Piece {
  claim if succeeds {
    result is not :text(_)
      and makes_a_word(result) == (tag.starts_with("page:") or tag.starts_with("where:"))
  }

  claim if succeeds {
    ink.spelled(ink.of_piece(result)) == "\{".bytes + spaceless(tag) + "}".bytes
  }

  if tag == "index" { fail Mistake.index_not_alone }
  if tag.starts_with("index") { return :index_mark(parse_index_mark(tag)) }
  (kind, some(name)) = tag.cut(':') else fail Mistake.bad_tag
  if kind is not "label" | "page" | "where" { fail Mistake.bad_tag }
  if name.is_empty() or not name.char_list().all(is_name_character) { fail Mistake.bad_name }
  if kind == "label" { return :label(name) }
  if kind == "page" { return :reference(Citation { label: name }) }
  serial = next_serial
  next_serial += 1
  :reference(Citation { label: name, serial })
}

fn parse_index_mark(text: Str) -> IndexMark {
  claim if succeeds {
    result.kind.keyword.bytes + ":".bytes + result.written.bytes == text.bytes
  }

  (keyword, some(written)) = text.cut(':') else fail Mistake.bad_index_mark
  kind = Kind.all.first_where(kind => kind.keyword == keyword) else fail Mistake.bad_index_mark
  if written.has('{') { fail Mistake.brace_in_term }
  if written.count("!") > 1 { fail Mistake.second_subterm }
  mark = IndexMark { kind, written }
  if mark.is_empty() { fail Mistake.empty_term }
  mark
}

fn is_name_character(char: Char) -> Bool {
  // These are accents and vowel signs, without which many scripts can't spell a word.
  if unicode.category(char) is :nonspacing_mark | :spacing_mark {
    return not is_space_or_zero_width(char)
  }

  unicode.is_letter(char) or unicode.is_digit(char) or char is '-' | '_' | '.'
}
