// Reads a chapter's plain text into headings and paragraphs, with their labels and references.
import unicode

pub type Piece = text(Str) | label(Str) | reference(Str)

// Pieces with no space between them, which stay on one line if they can.
pub type Word = List<Piece>

pub type Style = title | heading | paragraph
pub data Block { style: Style, words: List<Word> }

pub table Mistake   | message: LogLine {
  not_utf8          | "the text isn't UTF-8"
  control_character | "the text has a control character"
  bad_mark          | "expected \{label:NAME}, \{page:NAME}, or \{\{ for a brace"
  bad_name          | "a label's name is made of letters, digits, '-', '_' and '.'"
}

pub data SyntaxError { line_number: Int, mistake: Mistake }

type Parser {
  blocks: List<Block> = [],
  // The words of the block that's being read.
  words: List<Word> = [],
  // Labels that stood alone, and are waiting for a word to attach to.
  loose_labels: List<Piece> = [],
}

pub fn parse(source: [u8]) -> List<Block> {
  var parser = Parser {}, line_number = 0
  for line in (source.strip_prefix("\u{feff}") else source).split('\n') {
    line_number += 1
    parser.add_line(line) catch mistake { fail SyntaxError { line_number, mistake } }
  }

  parser.finish()
}

fn Parser.add_line(edit self, bytes: [u8]) {
  from bytes

  line = bytes.utf8() else fail Mistake.not_utf8
  if line.strip_prefix("# ") is some(title) {
    @add_heading(:title, title)
  } else if line.strip_prefix("## ") is some(heading) {
    @add_heading(:heading, heading)
  } else if line.is_blank() {
    @end_block(:paragraph)
  } else {
    @add_words(line)
  }
}

fn Parser.add_heading(edit self, style: Style, line: Str) {
  from line

  @end_block(:paragraph)
  @add_words(line)
  @end_block(style)
}

fn Parser.add_words(edit self, line: Str) {
  from line

  for text in line.words() {
    word = parse_word(text)
    if word.all(piece => piece is :label(_)) {
      @loose_labels.append(word)
    } else {
      @words.push(replace(edit @loose_labels, []) + word)
    }
  }
}

// Labels at the end of a block belong to its last word. If it has none, they wait for the next one.
fn Parser.end_block(edit self, style: Style) {
  if @words.is_empty() { return }
  @words[@words.size - 1].append(replace(edit @loose_labels, []))
  @blocks.push(Block { style, words: replace(edit @words, []) })
}

fn Parser.finish(take self) -> List<Block> {
  @end_block(:paragraph)
  if not @loose_labels.is_empty() {
    if edit @blocks.last() is some(block) {
      block.words[block.words.size - 1].append(@loose_labels)
    } else {
      @blocks.push(Block { style: :paragraph, words: [@loose_labels] })
    }
  }

  @blocks
}

fn parse_word(text: Str) -> Word {
  for char in text.chars {
    if char is '\u{0}'..='\u{1f}' | '\u{7f}'..='\u{9f}' { fail Mistake.control_character }
  }

  var pieces = List<Piece>(), rest = text
  loop {
    (plain, after_brace) = rest.cut('{')
    if not plain.is_empty() { pieces.push(:text(plain)) }
    marked = after_brace else return pieces
    if marked.strip_prefix("\{") is some(after) {
      pieces.push(:text("\{"))
      rest = after
    } else {
      (mark, some(after)) = marked.cut('}') else fail Mistake.bad_mark
      pieces.push(parse_mark(mark))
      rest = after
    }
  }
}

fn parse_mark(mark: Str) -> Piece {
  (kind, some(name)) = mark.cut(':') else fail Mistake.bad_mark
  if kind is not "label" | "page" { fail Mistake.bad_mark }
  if name.is_empty() or not name.char_list().all(is_name_character) { fail Mistake.bad_name }
  if kind == "label" { :label(name) } else { :reference(name) }
}

fn is_name_character(char: Char) -> Bool {
  unicode.is_letter(char) or char.is_digit() or char is '-' | '_' | '.'
}
