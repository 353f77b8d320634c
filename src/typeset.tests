import unicode
import ./citations { Citation }
import ./lines { Insert }
import ./slots { Slot }

// Sets pages of 20 columns. References to x print as 7.
fn pages_of(source: Str, height: Rows = 4, first_page: Int = 1) -> List<Page> {
  var inserts = Map<Citation, Insert>()
  inserts[Citation { label: "x" }] = Insert {
    folio: Folio { number: 7, numerals: :arabic },
    slot: Slot { width: 1 },
  }

  format = Format { width: 20, lines: height, numerals: :arabic }
  set_pages(markup.parse(source), format, first_page, inserts)
}

fn printed(source: Str, height: Rows = 4, first_page: Int = 1) -> List<Text> {
  pages_of(source, height, first_page).map(page => page.text(20))
}

test "a page has its number on the outer edge, and a blank one completes the sheet" {
  expect printed("# Cells\nSee page \{page:x}.", first_page: 9)
    == ["Cells\n=====\n\nSee page 7.\n\n                   9\n", "\n\n\n\n\n10\n"]
}

test "an empty chapter takes one sheet" { expect printed("").size == 2 }

test "a page doesn't begin with the gap between paragraphs" {
  long = "x".repeat(20)
  expect printed("{long} {long} {long} {long}\n\nb")[1] == "b\n\n\n\n\n2\n"
  expect printed("{long} {long} {long}\n\nb")[1] == "b\n\n\n\n\n2\n"
}

test "a heading stays with the first line below it" {
  expect printed("a\n## H\nb", height: 5)[1] == "H\n-\n\nb\n\n\n2\n"
  expect printed("a\n## H\nb", height: 6)[0].starts_with("a\n\nH\n-\n\nb\n")
}

test "a heading stays with its text, even if the headings above it can't" {
  expect printed("# Title\n## H\nb", height: each(4, 5, 6))[1].starts_with("H\n-\n\nb\n")
}

data Passage { is_heading: Bool, line_count: LineCount }
type LineCount = Int where 1 <= it <= 4

// A heading has an underline.
fn Passage.row_count(self) -> Int {
  @line_count + if @is_heading { 1 } else { 0 }
}

// Returns the page that each row of each passage is printed on.
fn pages_of_rows(passages: [Passage], height: Rows) -> List<List<Int>> {
  source = passages.map(passage => {
    "{if passage.is_heading { "# " } else { "" }}{"x".repeat(20 * passage.line_count)}"
  })

  var found = List<Int>()
  for index, page in printed(source.join("\n\n"), height) {
    found.grow_by(page.lines()[..height].count(row => not row.is_empty()), index)
  }

  var by_passage = List<List<Int>>()
  for passage in passages {
    rest = found.split_off(passage.row_count())
    by_passage.push(replace(edit found, rest))
  }

  expect found.is_empty()
  by_passage
}

test "no heading is parted from its underline or from what's below it, if they fit on a page" (
  passages: List<Passage>,
) {
  height = each(4..=12)
  placed = pages_of_rows(passages, height)
  for i, passage in passages {
    if not passage.is_heading { continue }
    if passage.row_count() <= height { expect placed[i].first() == placed[i].last() }

    // What's below it is any more headings, each after a gap, and then one line of a paragraph.
    var last = i, needed = passage.row_count()
    while passages[last].is_heading and last + 1 < passages.size {
      last += 1
      needed += 1 + if passages[last].is_heading { passages[last].row_count() } else { 1 }
    }

    if needed <= height { expect placed[i][0] == placed[last][0] }
  }
}

table Token | source: Str                  | ink: Str {
  short     | "ab "                        | "ab"
  glued     | "cdefghi"                    | "cdefghi"
  long      | "jklmnopqrstuvwxyzjklmnopq " | "jklmnopqrstuvwxyzjklmnopq"
  wide      | "本本本"                     | "本本本"
  label     | `{label:x} `                 | ""
  reference | `{page:x}`                   | "7"
  paragraph | "\n\n"                       | ""
  title     | "\n# "                       | ""
  heading   | "\n## "                      | ""
}

test "every character is printed once and in order, on pages of the right size" (
  tokens: List<Token>,
) {
  height = each(4, 5, 9)
  var ink = ""
  for page in printed(tokens.map(token => token.source).join(""), height) {
    rows = page.lines()
    expect rows.size == height + 2 and rows.all(row => unicode.display_width(row) <= 20)
    for row in rows[..height] {
      ink.add(row.replace(" ", "").trim_chars("=").trim_chars("-"))
    }
  }

  expect ink == tokens.map(token => token.ink).join("")
}

// With the slots' claims, this is why a book settles: once no slot changes, no length or label
// does.
test "where lines and pages break depends on a reference's room, and not on its number" (
  tokens: List<Token>,
) {
  blocks = markup.parse(tokens.map(token => token.source).join(""))
  format = Format { width: 20, lines: 4, numerals: :roman }
  layouts = [(1, 1), (7, 18), (1001, 99999)].map(((first_page, number)) => {
    inserts = Map.of_pairs([
      (
        Citation { label: "x" },
        Insert { folio: Folio { number, numerals: :roman }, slot: Slot { width: 5 } },
      ),
    ])
    set_pages(blocks, format, first_page, inserts).map(page => {
      page.items.map(item => if item is :reference(_) { Item.text("?") } else { item })
    })
  })

  expect layouts.all(layout => layout == layouts[0])
}

// What stands on one side of a label. Hangul's leading consonants join into one character.
table Side        | source: Str                 | char_count: Int {
  nothing         | ""                          | 0
  short           | "abc"                       | 3
  whole_line      | "abcdefghijklmnopqrst"      | 20
  too_long        | "abcdefghijklmnopqrstuvwxy" | 25
  too_wide_to_cut | "ᄀᄀᄀᄀᄀᄀᄀᄀᄀᄀᄀ"    | 11
  reference       | `{page:x}`                  | 1
}

// Characters that a reader can't see.
table Unseen        | source: Str {
  no_break_space    | "\u{a0}"
  ideographic_space | "\u{3000}"
  zero_width_space  | "\u{200b}"
  byte_order_mark   | "\u{feff}"
  direction_mark    | "\u{200f}"
}

type Step =
  | label_between(Side, Side)
  | label_among(Unseen?, Unseen?)
  | unseen(Unseen)
  | paragraph
  | title

fn visible_count(run: Str) -> Int {
  run.char_list().count(char => char != ' ' and not Unseen.all.any(u => u.source == "{char}"))
}

// Returns a chapter's text, and for each of its labels, which of the visible characters it goes
// with. This follows the rule in NOTES.md.
fn labeled_text(steps: [Step]) -> (Text, List<Int>) {
  var text = "", anchors = List<Int>(), char_count = 0, waiting = 0, block_has_word = false
  for step in steps {
    label = "\{label:{anchors.size + waiting}}"
    match step {
      :paragraph | :title => {
        text.add(if step is :title { "\n# " } else { "\n\n" })
        if block_has_word { anchors.grow_by(replace(edit waiting, 0), char_count - 1) }
        block_has_word = false
      }
      :unseen(character) => text.add("{character.source} ")
      :label_among(left, right) => {
        text.add("{left?.source else ""}{label}{right?.source else ""} ")
        waiting += 1
      }
      :label_between(left, right) => {
        text.add("{left.source}{label}{right.source} ")
        if left is :nothing and right is :nothing {
          waiting += 1
        } else {
          anchors.grow_by(replace(edit waiting, 0), char_count)
          anchors.push(char_count + max(left.char_count - 1, 0))
          char_count += left.char_count + right.char_count
          block_has_word = true
        }
      }
    }
  }

  anchors.grow_by(waiting, char_count - 1)
  (text, anchors)
}

test "every label is set once, on the same line as the character that it goes with" (
  steps: List<Step>,
) {
  (text, anchors) = labeled_text(steps)
  var line = 0, line_of_char = List<Int>(), line_of_label = List<Int>()
  for item in pages_of(text).flat_map(page => page.items) {
    match item {
      :text(run) => line_of_char.grow_by(visible_count(run), line)
      :reference(_) => line_of_char.push(line)
      :label(name) => {
        expect name == "{line_of_label.size}"
        line_of_label.push(line)
      }
      :underline(_) | :index_mark(_) | :index | :entry(_) => {}
      :line_end => line += 1
    }
  }

  // In a chapter with no words, the labels are on the first line.
  expect line_of_label == anchors.map(anchor => if anchor < 0 { 0 } else { line_of_char[anchor] })
}

test "a mark is set just as a label would be, whatever spaces its term holds" (steps: List<Step>) {
  (text, _) = labeled_text(steps)
  marked = pages_of(text.replace(`{label:`, "\{index: a long\tterm ! ")).map(page => {
    items = page.items.map(item => {
      if item is :index_mark(mark) { Item.label(mark.term().sub else "") } else { item }
    })

    Page { ..page, items }
  })

  expect marked == pages_of(text)
}

// Shows each page's rows, with labels in <>. A line of the index that ends in ':' is a bare term's.
fn with_index(source: Str, listed: [Str], height: Rows = 4) -> List<Text> {
  index = listed.map(text => IndexLine { text, keeps_with_next: text.ends_with(":") })
  format = Format { width: 20, lines: height, numerals: :arabic }
  set_pages(markup.parse(source), format, 1, Map(), [index]).map(page => {
    page.items
      .map(item => match item {
        :text(text) | :entry(text) | :underline(text) => text
        :label(name) => "<{name}>"
        :line_end => "/"
        :reference(_) | :index_mark(_) | :index => ""
      })
      .join("")
  })
}

test "the index is spaced as a paragraph, and a heading stays with its first line" {
  expect with_index("a\n\{index}\nb", ["x", "y", "z"]) == ["a//x/y/", "z//b//"]
  expect with_index("a\n# H\n\{index}", ["x", "y"], height: 5) == ["a/////", "H/=//x/y/"]
}

test "labels go with the index's first and last words" {
  expect with_index("a\n\n\{label:b}\n\{index}\n\{label:c}", ["x", "y", "z"])
    == ["a//<b>x/y/", "z<c>////"]
}

test "a bare term stays with its first subterm, or else is kept whole" {
  expect with_index(`{index}`, ["a", "b", "c:", "x", "y"]) == ["a/b/c:/x/", "y////"]
  expect with_index(`{index}`, ["a", "b", "c:", "d:", "x"]) == ["a/b///", "c:/d:/x//"]
  expect with_index(`{index}`, ["a", "b:", "c:", "d:", "e:", "x"])[..3]
    == ["a////", "b:/c:/d:/e:/", "x////"]
  expect with_index("a\n# H\n\{index}", ["b:", "x"], height: 6) == ["a//////", "H/=//b:/x//"]
}

test "a label after the index stays with its last word, above any reserved room" {
  expect with_index("\{index}\n\{label:a}", ["w", "x", "y", "z", ""]) == ["w/x/y/z<a>/", "////"]
}

fn without_underlines(set: [Page]) -> List<Page> {
  set.map(page => {
    items = page.items.map(item => if item is :underline(_) { Item.underline("") } else { item })
    Page { ..page, items }
  })
}

test "a stretch has the same pages as the whole chapter, from the top of any of them" (
  sections: [List<Token>; 3],
) {
  texts = sections.map(tokens => tokens.map(token => token.source).join("").repeat(4))
  blocks = markup.parse(texts.join("\n\{index}\n"))
  indexes = [9, 30].map(count => {
    List.filled_by(count, i => IndexLine { text: "{count}.{i}", keeps_with_next: i % 3 == 0 })
  })

  inserts = Map.of_pairs([(Citation { label: "x" }, Insert { folio: none, slot: Slot {} })])
  format = Format { width: 20, lines: each(4, 7), numerals: :arabic }
  whole = set_pages(blocks, format, 1, inserts, indexes)
  var top = Bookmark.first_page(), at = 0
  loop {
    stretch = set_stretch(blocks, format, 1 + at, inserts, indexes, top, 3)
    expect without_underlines(stretch.pages)
      == without_underlines(whole[at..].first_items(stretch.pages.size))
    expect stretch.ends_chapter or stretch.pages.size >= 2
    if stretch.ends_chapter { expect (at + stretch.pages.size).round_up(2) == whole.size }
    top = stretch.tops.get(1) else return
    at += 1
  }
}
